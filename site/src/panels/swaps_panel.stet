// The suggested swaps, and what each would do.
import icons { Icon }
import ../advice { Step }
import ../cage { CageId }
import ../farm { Farm }
import ../level { Level }
import ../plan
import ../selection
import ../setback { follow_stocks }
import ../survey { rate_cages, worst_off }
import ../wording { oxygen_text, tonnes_text }

pub view SwapsPanel() {
  live lowest = worst_off(plan.verdicts)

  <h2>"Suggested swaps"</h2>
  if not plan.suggestions.is_empty() {
    <p class="muted">
      "Each moves whole stocks, into cages that can hold them. "
      <span class="swaps-hint">"Point at one to see it on the map."</span>
    </p>
    <ol class="swaps">
      for index, step in plan.suggestions key index {
        before = if index == 0 { plan.saved_farm } else { plan.suggestions[index - 1].after }
        <SwapCard number={index + 1} before={before} step={step}/>
      }
    </ol>
  } else if @lowest is none {
    <p class="empty">"There are no fish to swap yet."</p>
  } else if @lowest?.rating() == :good {
    <p class="empty">
      <Icon name={icons.circle_check}/>"Every stocked cage is Good, so no swap is needed."
    </p>
  } else {
    <p class="empty">
      "No worthwhile swap was found. Try turning a grid across the current, or cleaning its nets."
    </p>
  }
}

view SwapCard(number: Int, before: Farm, step: Step) {
  live verdicts = rate_cages(step.after)
  live at_risk = @verdicts.count(verdict => verdict.is_at_risk())
  live harmed =
    follow_stocks(rate_cages(before), step.swap, @verdicts).filter(it => it.is_setback())

  <li
    class.on-map={selection.swap == step.swap}
    on.pointerenter={selection.show_swap(step.swap)}
    on.focusin={selection.show_swap(step.swap)}
  >
    <header>
      <span class="swap-number">{number}</span>
      <h3>"{step.swap.first.name()} ⇄ {step.swap.second.name()}"</h3>
      // The next suggestion takes this one's place, and a double click mustn't make that too.
      <button
        class="small"
        class.primary={number == 1}
        on.click={if event.click_count <= 1 { plan.save(step.after) }}
      >
        if number == 1 { "Make swap 1" } else { "Make swaps 1–{number}" }
      </button>
    </header>
    <Move after={step.after} from={step.swap.first} to={step.swap.second}/>
    <Move after={step.after} from={step.swap.second} to={step.swap.first}/>
    if worst_off(@verdicts) is some(lowest) {
      <p class="outcome">
        "Then the lowest is "
        <Level oxygen={lowest.oxygen()}/>
        ", with {@at_risk.with_noun("cage", "cages")} short."
      </p>
    }
    for setback in @harmed key setback.cage.name() {
      <p class="setback danger">
        "{setback.fish.with_commas()} fish drop from {oxygen_text(setback.was)} "
        "to {oxygen_text(setback.now)}, in {setback.cage.name()}."
      </p>
    }
  </li>
}

view Move(after: Farm, from: CageId, to: CageId) {
  if after.stock_in(to) is some(stock) and stock.fish > 0 {
    <p class="move">
      <span>"{stock.fish.with_commas()} fish, {from.name()} to {to.name()}: "</span>
      <span>
        "{tonnes_text(after.growth.peak_grams(stock))} of {tonnes_text(after.capacity(to))}"
      </span>
    </p>
  }
}
