// The state of the whole farm, in the week that's shown and over the look-ahead.
import ./plan
import ./survey { worst_off }
import ./wording { oxygen_text, tonnes_text, week_name }

pub view Headline() {
  live stocked = plan.verdicts.count(verdict => verdict.has_fish())
  live at_risk = plan.verdicts.count(verdict => verdict.is_at_risk())
  live fish_at_risk = plan.verdicts.filter(it => it.is_at_risk()).sum(it => it.cage.stock.fish)

  <div class="headline">
    <hgroup>
      if plan.look_ahead > 0 { <p class="week-name">{week_name(plan.week)}</p> }
      if worst_off(plan.verdicts) is some(lowest) {
        <h2>
          match @at_risk {
            0 => "No cage runs short of oxygen"
            1 => "1 cage of {@stocked} runs short of oxygen"
            else => "{@at_risk} cages of {@stocked} run short of oxygen"
          }
        </h2>
        <p>
          "The lowest is {lowest.cage.id.name()}, with {oxygen_text(lowest.oxygen())} mg/L "
          "in {plan.farm.currents[lowest.worst].name}."
        </p>
      } else if plan.farm.fish() > 0 {
        <h2>"Every stock has been harvested"</h2>
      } else {
        <h2>"There are no fish yet"</h2>
        <p>
          if plan.verdicts.is_empty() {
            "Add a grid of cages to begin."
          } else {
            "Choose a cage, and enter its stock."
          }
        </p>
      }
      if plan.look_ahead > 0 { <TroubleAhead/> }
    </hgroup>
    <dl class="totals">
      <div><dt>"Fish"</dt><dd>{plan.farm_in_week.fish().with_commas()}</dd></div>
      <div>
        <dt>"Biomass"</dt><dd>{tonnes_text(plan.verdicts.sum(it => it.cage.stock.grams()))}</dd>
      </div>
      <div>
        <dt>"Fish under 4 mg/L"</dt>
        <dd class.danger={@at_risk > 0}>{@fish_at_risk.with_commas()}</dd>
      </div>
    </dl>
  </div>
}

view TroubleAhead() {
  live short = plan.prospects.count(it => it.first_short is not none)
  live over = plan.prospects.count(it => it.first_over is not none)

  <p class="trouble-ahead">
    "From today to week {plan.look_ahead}: {@short.with_noun("cage", "cages")} short, "
    "and {@over.with_noun("cage", "cages")} over capacity."
  </p>
}
