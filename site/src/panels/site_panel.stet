// What applies to the whole farm.
import ../farm { Mixing }
import ../layout { set_lease }
import ../mooring { Lease }
import ../plan
import ./field { Field }

pub view SitePanel() {
  live lease = plan.farm.lease

  <h2>"Lease and limits"</h2>
  <Field
    label="Farm name"
    shown={plan.farm.name}
    on.enter={plan.change(it => it.name = copy value)}
  />
  <div class="fields">
    <Field
      label="West to east"
      unit="m"
      inputmode="numeric"
      shown={@lease.width}
      on.enter={set_lease(Lease { ..@lease, width: value })}
    />
    <Field
      label="South to north"
      unit="m"
      inputmode="numeric"
      shown={@lease.height}
      on.enter={set_lease(Lease { ..@lease, height: value })}
    />
  </div>
  <section>
    <Field
      label="Stocking limit"
      unit="kg/m³"
      inputmode="numeric"
      shown={plan.farm.max_density}
      on.enter={plan.change(it => it.max_density = value)}
    />
    <p class="muted">"A cage's capacity is its volume times this limit."</p>
  </section>
  <section>
    <label>
      "Mixing"
      <select value={plan.farm.mixing} on.change={plan.change(it => it.mixing = value)}>
        for choice in Mixing.all { <option value={choice.name}>{choice.label}</option> }
      </select>
    </label>
    <p class="muted">
      "How quickly a wake fades in open water. Less mixing is the cautious choice."
    </p>
  </section>
  <section>
    <h3>"Growth"</h3>
    <div class="fields">
      <Field
        label="Mean sea temperature"
        unit="°C"
        inputmode="decimal"
        shown={plan.farm.growth.temperature}
        on.enter={plan.change(it => it.growth.temperature = value)}
      />
      <Field
        label="Growth coefficient"
        inputmode="decimal"
        shown={plan.farm.growth.coefficient}
        on.enter={plan.change(it => it.growth.coefficient = value)}
      />
    </div>
    <p class="muted">
      "These set how quickly the fish grow over the look-ahead, which is above the map. "
      "Each current keeps its own temperature."
    </p>
  </section>
}
