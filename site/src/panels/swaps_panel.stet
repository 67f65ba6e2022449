// The suggested swaps, and what each would do.
import icons { Icon }
import ../cage { CageId }
import ../farm { Farm }
import ../judgment { Judgment }
import ../level { Level }
import ../plan
import ../selection
import ../setback { Shift }
import ../step { Step }
import ../wording { oxygen_text, tonnes_text, week_suffix }
import ./change_button { ChangeButton }

pub view SwapsPanel() {
  <h2>"Suggested swaps"</h2>
  if not plan.suggestions.is_empty() {
    <p class="muted">
      "Each moves whole stocks, into cages that can hold them. "
      <span class="swaps-hint">"Point at one to see it on the map."</span>
    </p>
    if plan.look_ahead > 0 {
      <p class="muted swaps-weeks">
        "Swaps are made today. A card covers today to week {plan.look_ahead}, with each stock's "
        "greatest biomass, and the cages that are short in any week."
      </p>
    }
    <ol class="swaps">
      for index, suggestion in plan.suggestions key index {
        <SwapCard number={index + 1} step={suggestion.step} alone={suggestion.alone}/>
      }
    </ol>
  } else if plan.saved_farm.fish() == 0 {
    <p class="empty">"There are no fish to swap yet."</p>
  } else if plan.prospects.all(it => it.is_always_good) {
    <p class="empty">
      <Icon name={icons.circle_check}/>"Every stocked cage is Good, so no swap is needed."
    </p>
  } else {
    <p class="empty">
      "No worthwhile swap was found. Try turning a grid across the current, or cleaning its nets."
    </p>
  }
}

view SwapCard(number: Int, step: Step, alone: Judgment?) {
  <li
    class.on-map={selection.swap == step.swap}
    on.pointerenter={selection.show_swap(step.swap)}
    on.focusin={selection.show_swap(step.swap)}
  >
    <header>
      <span class="swap-number">{number}</span>
      <h3>"{step.swap.first.name()} ⇄ {step.swap.second.name()}"</h3>
      <MakeButton step={step} is_primary={number == 1}>
        if number == 1 { "Make swap 1" } else { "Make swaps 1–{number}" }
      </MakeButton>
    </header>
    <Move after={step.after} from={step.swap.first} to={step.swap.second}/>
    <Move after={step.after} from={step.swap.second} to={step.swap.first}/>
    <p class="outcome">"Then " <Outcome step={step}/></p>
    for setback in step.setbacks() key setback.cage.name() {
      <p class="setback danger">{warning(setback)}</p>
    }
    if alone is some(judgment) {
      <div class="alone">
        match judgment {
          :worthwhile(only) => {
            <p>"Alone, " <Outcome step={only}/></p>
            for setback in only.setbacks() key setback.cage.name() {
              <p class="danger">"Alone, {warning(setback)}"</p>
            }
            <MakeButton step={only}>"Make only swap {number}"</MakeButton>
          }
          :not_worthwhile => <p class="muted">"Only worth making after the swaps above."</p>
          :harmful(victim) => {
            <p class="danger">"Don't make this alone: {warning(victim, verb: "would drop")}"</p>
          }
        }
      </div>
    }
  </li>
}

view MakeButton(step: Step, children: view(), is_primary: Bool = false) {
  <ChangeButton
    class="small"
    class.primary={is_primary}
    basis={plan.saved_farm}
    on.press={plan.save(step.after)}
  >
    children()
  </ChangeButton>
}

view Outcome(step: Step) {
  if step.lowest() is some(lowest) {
    "the lowest is "
    <Level oxygen={lowest.now}/>
    "{week_suffix(lowest.week, plan.look_ahead)}, "
    "with {step.ever_short().with_noun("cage", "cages")} short."
  }
}

fn warning(setback: Shift, verb: Str = "drop") -> Text {
  figures = "from {oxygen_text(setback.was)} to {oxygen_text(setback.now)}"
  when = week_suffix(setback.week, plan.look_ahead)
  "{setback.fish.with_commas()} fish {verb} {figures}{when}, in {setback.cage.name()}."
}

view Move(after: Farm, from: CageId, to: CageId) {
  if after.stock_in(to) is some(stock) and stock.fish > 0 {
    <p class="move">
      <span>"{stock.fish.with_commas()} fish, {from.name()} to {to.name()}: "</span>
      <span>
        "{tonnes_text(after.growth.peak_grams(stock))} of {tonnes_text(after.capacity(to))}"
      </span>
    </p>
  }
}
