// What applies to the whole farm.
import ../farm { Mixing }
import ../layout { set_lease }
import ../mooring { Lease }
import ../plan
import ./field { Field }

pub view SitePanel() {
  live lease = plan.farm.lease

  <h2>"Lease and limits"</h2>
  <label>
    "Farm name"
    <input value={plan.farm.name} on.change={plan.change(it => it.name = copy value)}/>
  </label>
  <div class="fields">
    <Field label="West to east" unit="m">
      <input
        inputmode="numeric"
        value={@lease.width}
        on.change={set_lease(Lease { ..@lease, width: value })}
      />
    </Field>
    <Field label="South to north" unit="m">
      <input
        inputmode="numeric"
        value={@lease.height}
        on.change={set_lease(Lease { ..@lease, height: value })}
      />
    </Field>
  </div>
  <section>
    <Field label="Stocking limit" unit="kg/m³">
      <input
        inputmode="numeric"
        value={plan.farm.max_density}
        on.change={plan.change(it => it.max_density = value)}
      />
    </Field>
    <p class="muted">"A cage's capacity is its volume times this limit."</p>
  </section>
  <section>
    <label>
      "Mixing"
      <select value={plan.farm.mixing} on.change={plan.change(it => it.mixing = value)}>
        for choice in Mixing.all { <option value={choice.name}>{choice.label}</option> }
      </select>
    </label>
    <p class="muted">
      "How quickly a wake fades in open water. Less mixing is the cautious choice."
    </p>
  </section>
}
