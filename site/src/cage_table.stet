// Every cage, with its worst current.
import fields
import extra/data_table { Query, column }
import ./farm { Farm, max_cages }
import ./plan
import ./selection
import ./survey { Rating, Verdict }
import ./wording { oxygen_text, tonnes_text, week_suffix }

// The table sorts by `rating`, so that harvested and empty cages come last together.
data CageRow {
  name: Text,
  rating: Rating?,
  label: Text,
  oxygen: Int,
  worst_current: Text,
  upstream: Text,
  fish: Int,
  grams: Int,
  percent_full: Int,
  is_over_capacity: Bool,
  first_short: Int?,
  first_over: Int?,
}

pub CageRow is fields.Fields

fn row_of(verdict: Verdict, owner: Farm) -> CageRow {
  ahead = if plan.look_ahead > 0 {
    plan.prospects.first_where(it => it.cage == verdict.cage.id)
  } else {
    none
  }

  stock = verdict.cage.stock
  status = plan.status_of(verdict)
  upstream = verdict.readings[verdict.worst].upstream().map(id => id.name())
  CageRow {
    name: verdict.cage.id.name(),
    rating: status.rating(),
    label: status.label(),
    oxygen: verdict.oxygen(),
    worst_current: owner.currents[verdict.worst].name,
    upstream: if upstream.is_empty() { "Open sea" } else { upstream.join(", ") },
    fish: stock.fish,
    grams: stock.grams(),
    percent_full: owner.percent_full(verdict.cage),
    is_over_capacity: owner.is_over_capacity(verdict.cage),
    first_short: ahead?.first_short,
    first_over: ahead?.first_over,
  }
}

fn open_cage(name: Str) {
  verdict = plan.verdicts.first_where(it => it.cage.id.name() == name) else return
  selection.show_cage(verdict.cage.id)
  Window.scroll_into_view("side-panel")
}

pub view CageTable() {
  // One page holds every cage, since only the page that's showing would be printed.
  var query = Query { page_size: max_cages }
  live columns = [
    column("name", "Cage no."),
    column("rating", "Rating", cell_class: "card-top"),
    column("oxygen", "Oxygen, mg/L"),
    column("worst_current", "Worst current", cell_class: "current-name"),
    column("upstream", "Water from", sortable: false, cell_class: "wrap"),
    column("fish", "Head count", cell_class: "wide-only"),
    column("grams", "Biomass", cell_class: "wide-only"),
    column("percent_full", "Of capacity"),
    column("first_short", "First week short", hidden: plan.look_ahead == 0),
    column("first_over", "First week over capacity", hidden: plan.look_ahead == 0),
  ]
  live rows = plan.verdicts.map(verdict => row_of(verdict, plan.farm))
  live table = data_table.table(
    @rows,
    row => row.name,
    @columns,
    query: @query,
    default_sort: "rating,oxygen",
    on.query: { @query = value },
  )

  <section class="cage-table" class.ahead={plan.look_ahead > 0}>
    <h2>"Each cage's worst current{week_suffix(plan.week, plan.look_ahead)}"</h2>
    <data_table.Table table={@table} label="Cages" empty="There are no cages yet.">
      view cell(row, field) {
        match field {
          "name" => <button
            class="link"
            aria-label="Open cage {row.name}"
            on.click={open_cage(row.name)}
          >
            {row.name}
          </button>
          "rating" => <RatingBadge rating={row.rating} label={row.label}/>
          "oxygen" => "{oxygen_text(row.oxygen)}"
          "fish" => "{row.fish.with_commas()}"
          "grams" => "{tonnes_text(row.grams)}"
          "percent_full" => <span class.danger={row.is_over_capacity}>"{row.percent_full}%"</span>
          "first_short" => <FirstWeek week={row.first_short}/>
          "first_over" => <FirstWeek week={row.first_over}/>
          else => "{@table.cell_text(row, field)}"
        }
      }
    </data_table.Table>
  </section>
}

view RatingBadge(rating: Rating?, label: Str) {
  <span class={if rating is some(given) { "level rated-{given.name}" } else { "muted" }}>
    {label}
  </span>
}

view FirstWeek(week: Int?) {
  if week is some(first) { "{first}" } else { "None" }
}
