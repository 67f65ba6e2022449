// One cage's stock as it is today, and its load and oxygen in the week that's shown.
import icons { Icon }
import ../cage { Cage, CageId }
import ../current_picker { CurrentArrow }
import ../grid { Net, Pen }
import ../level { Level }
import ../plan
import ../selection
import ../survey { Verdict }
import ../wording { tonnes_text }
import ./budget_chart { BudgetChart }
import ./field { Field }

pub view CagePanel() {
  if selection.verdict is some(verdict) {
    <header>
      <h2>"Cage {verdict.cage.id.name()}: {plan.status_of(verdict).label()}"</h2>
      <button
        class="small icon"
        aria-label="Previous cage"
        data-tip="Previous cage"
        on.click={show_neighbor(verdict.cage.id, -1)}
      >
        <Icon name={icons.chevron_left}/>
      </button>
      <button
        class="small icon"
        aria-label="Next cage"
        data-tip="Next cage"
        on.click={show_neighbor(verdict.cage.id, 1)}
      >
        <Icon name={icons.chevron_right}/>
      </button>
    </header>
    if plan.look_ahead > 0 { <h3>"Today"</h3> }
    if plan.farm.pen(verdict.cage.id) is some(pen) {
      <StockFields key={verdict.cage.id.name()} id={verdict.cage.id} today={pen}/>
    }
    if plan.look_ahead > 0 { <StockInWeek cage={verdict.cage}/> }
    <Load cage={verdict.cage}/>
    <Readings verdict={verdict}/>
    <BudgetChart reading={verdict.readings[selection.current_index]} current={selection.current}/>
  } else {
    <p class="empty">"There are no cages yet. Add a grid first."</p>
  }
}

fn show_neighbor(id: CageId, offset: Int) {
  index = plan.verdicts.find_where(verdict => verdict.cage.id == id) else return
  selection.show_cage(plan.verdicts[(index + offset).floor_mod(plan.verdicts.size)].cage.id)
}

fn change_pen(id: CageId, make_change: fn(edit Pen)) {
  var pen = plan.farm.pen(id) else return
  make_change(edit pen)
  plan.change(farm => farm.set_pen(id, pen))
}

view StockFields(id: CageId, today: Pen) {
  live vacant = plan.farm.cages().filter(it => it.id.grid == id.grid and it.stock.fish == 0)

  fn fill_vacant() {
    plan.change(farm => {
      for other in @vacant {
        farm.set_pen(other.id, Pen { net: other.net, stock: today.stock })
      }
    })
  }

  <div class="fields">
    <Field
      label="Fish"
      inputmode="numeric"
      shown={today.stock.fish}
      on.enter={change_pen(id, pen => pen.stock = pen.stock.with_fish(value))}
    />
    <Field
      label="Mean weight"
      unit="g"
      inputmode="numeric"
      shown={today.stock.mean_grams}
      on.enter={change_pen(id, pen => pen.stock.mean_grams = value)}
    />
    <Field
      label="Harvest week"
      inputmode="numeric"
      placeholder="None"
      is_optional={true}
      disabled={today.stock.fish == 0}
      shown={today.stock.harvest}
      on.enter={change_pen(id, pen => pen.stock.harvest = value)}
      on.clear={change_pen(id, pen => pen.stock.harvest = none)}
    />
    <label>
      "Net"
      <select value={today.net} on.change={change_pen(id, pen => pen.net = value)}>
        for net in Net.all { <option value={net.name}>{net.label}</option> }
      </select>
    </label>
  </div>
  if today.stock.fish > 0 and not @vacant.is_empty() {
    <button class="small" on.click={fill_vacant()}>
      "Stock {@vacant.size.with_noun("empty cage", "empty cages")} of grid {id.grid} like this"
    </button>
  }
}

view StockInWeek(cage: Cage) {
  <section class="in-week">
    <h3>"In week {plan.week}"</h3>
    if cage.stock.fish > 0 {
      <p>
        "{cage.stock.fish.with_commas()} fish of {cage.stock.mean_grams.with_commas()} g, "
        "at {plan.farm.percent_full(cage)}% of capacity."
      </p>
    }
  </section>
}

view Load(cage: Cage) {
  live capacity = plan.farm.capacity(cage.id)
  live is_over = plan.farm.is_over_capacity(cage)

  <div class="load" class.danger={@is_over}>
    <progress
      aria-label="Capacity used"
      max={@capacity}
      value={min(cage.stock.grams(), @capacity)}
    ></progress>
    <span>
      "{tonnes_text(cage.stock.grams())} of {tonnes_text(@capacity)}"
      if @is_over { ": over capacity" }
    </span>
  </div>
}

view Readings(verdict: Verdict) {
  <section>
    <h3>"Oxygen in each current, mg/L"</h3>
    <ul class="readings">
      for index, listed in plan.farm.currents key index {
        <li>
          <button
            class="plain"
            aria-pressed={index == selection.current_index}
            on.click={selection.show_current(index)}
          >
            <CurrentArrow toward={listed.toward}/>
            <span class="reading-name">
              "{listed.name} " if index == verdict.worst { <strong>"(worst)"</strong> }
            </span>
            <Level oxygen={verdict.readings[index].oxygen}/>
          </button>
        </li>
      }
    </ul>
  </section>
}
