// Sets how far the plan looks ahead, and chooses the week that's shown.
import ./panels/change_button { ChangeButton }
import ./panels/field { Field }
import ./plan
import ./selection
import ./wording { week_name }

pub view WeekPicker() {
  live growth = plan.farm.growth

  <div class="week-picker">
    <Field
      label="Look ahead"
      unit="weeks"
      inputmode="numeric"
      shown={@growth.look_ahead}
      on.enter={plan.change(it => it.growth.look_ahead = value)}
    />
    <label>
      "Week shown"
      <select value={plan.week} on.change={plan.show_week(value)}>
        for week in 0..=@growth.look_ahead { <option value={week}>{week_name(week)}</option> }
      </select>
    </label>
    if @growth.look_ahead > 0 {
      <ChangeButton
        disabled={plan.week == 0}
        basis={plan.week}
        on.press={plan.start_from_shown_week()}
      >
        "Start from this week"
      </ChangeButton>
    }
    <p class="muted">
      if @growth.look_ahead == 0 {
        <span class="week-hint">"Look up to 16 weeks ahead, to follow the fish as they grow."</span>
      } else {
        "Growth at {@growth.temperature} °C, with a coefficient of {@growth.coefficient}. "
        <button class="link" on.click={show_growth()}>"Change growth"</button>
      }
    </p>
  </div>
}

fn show_growth() {
  selection.show_panel(:site)
  Window.scroll_into_view("side-panel")
}
