// Edits the current that's on the map.
import icons { Icon }
import unicode
import widgets/toasts
import ../current { Current, Name }
import ../farm { max_currents }
import ../plan
import ../reading { to_oxygen }
import ../sample { new_current }
import ../selection
import ../wording { oxygen_text }
import ./change_button { ChangeButton }
import ./field { Field }

pub view CurrentPanel() {
  live count = plan.farm.currents.size

  <header>
    <h2>"Current {selection.current_index + 1} of {@count}"</h2>
    <button class="small" disabled={@count == max_currents} on.click={add_current()}>
      <Icon name={icons.plus}/>"Add current"
    </button>
    <ChangeButton
      class="small icon"
      aria-label="Remove current"
      data-tip="Remove current"
      disabled={@count == 1}
      basis={(selection.current_index, @count)}
      on.press={remove_current()}
    >
      <Icon name={icons.trash}/>
    </ChangeButton>
  </header>
  <p class="muted">
    "List up to {max_currents} typical currents, and pick one above the map to edit it. "
    "Include the warm, still days: a cage is only rated against what's listed."
  </p>
  <CurrentFields
    key={selection.current_index}
    index={selection.current_index}
    shown={selection.current}
  />
}

fn add_current() {
  var number = plan.farm.currents.size + 1
  while plan.farm.currents.any(listed => listed.is_called("Current {number}")) { number += 1 }

  plan.change(it => it.currents.push(Current { ..new_current, name: "Current {number}" }))
  selection.show_current(plan.farm.currents.size - 1)
}

fn remove_current() {
  plan.change(it => { _ = it.currents.remove(selection.current_index) })
}

fn rename_current(index: Size, name: Name) {
  var changed = copy plan.saved_farm
  if changed.rename_current(index, name) { return plan.save(changed) }
  toasts.show("Name: Another current is already called {unicode.trim(name)}.", kind: :warning)
}

view CurrentFields(index: Size, shown: Current) {
  <Field label="Name" shown={shown.name} on.enter={rename_current(index, value)}/>
  <div class="fields">
    <Field
      label="Flows toward"
      unit="°"
      inputmode="numeric"
      shown={shown.toward}
      on.enter={plan.change(it => it.currents[index].toward = value)}
    />
    <Field
      label="Speed"
      unit="cm/s"
      inputmode="decimal"
      shown={shown.speed}
      on.enter={plan.change(it => it.currents[index].speed = value)}
    />
    <Field
      label="Water temperature"
      unit="°C"
      inputmode="decimal"
      shown={shown.temperature}
      on.enter={plan.change(it => it.currents[index].temperature = value)}
    />
    <Field
      label="Oxygen saturation"
      unit="%"
      inputmode="numeric"
      shown={shown.saturation}
      on.enter={plan.change(it => it.currents[index].saturation = value)}
    />
  </div>
  <p>"This water reaches the site with {oxygen_text(to_oxygen(shown.supply()))} mg/L of oxygen."</p>
  <p class="muted">"A bearing is where the water goes: 0° is north, and 90° is east."</p>
}
