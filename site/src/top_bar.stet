import icons { Icon }
import ./farm_menu { FarmMenu }
import ./help
import ./plan

pub view TopBar() {
  <header class="top-bar">
    <h1><Icon name={icons.fish}/>"Fish Cage Oxygen Planner"</h1>
    <span class="farm-name">{plan.farm.name}</span>
    <button
      class="ghost icon"
      aria-label="Undo"
      data-tip="Undo"
      disabled={not plan.can_undo}
      on.click={plan.step_back()}
    >
      <Icon name={icons.undo_2}/>
    </button>
    <button
      class="ghost icon"
      aria-label="Redo"
      data-tip="Redo"
      disabled={not plan.can_redo}
      on.click={plan.step_forward()}
    >
      <Icon name={icons.redo_2}/>
    </button>
    <FarmMenu/>
    <button class="ghost" on.click={help.open()}>"How it works"</button>
  </header>
}
