// Where a cage's oxygen goes, step by step from the open sea.
import ../current { Current }
import ../reading { Reading, to_oxygen }
import ../wording { oxygen_text }

pub view BudgetChart(reading: Reading, current: Current) {
  live supply = to_oxygen(current.supply())
  live lines = reading.budget(current.supply())
  live speed = current.meters_a_second() * 100.0 * reading.pace

  <section>
    <h3>"Who takes it in {current.name}"</h3>
    <ol class="budget">
      <Bar label="Open sea" figure={oxygen_text(@supply)} left={@supply} supply={@supply}/>
      for index, line in @lines key index {
        label = if index == @lines.size - 1 { "Its own fish" } else { "Cage {line.cage.name()}" }
        <Bar
          label={label}
          figure="−{oxygen_text(line.taken)}"
          left={line.left}
          taken={line.taken}
          supply={@supply}
        />
      }
      <Bar
        label="In the cage"
        figure={oxygen_text(reading.oxygen)}
        left={reading.oxygen}
        supply={@supply}
      />
    </ol>
    <p class="muted">"Nets slow the water from {current.speed} to {@speed.to_fixed(1)} cm/s."</p>
  </section>
}

view Bar(label: Str, figure: Str, left: Int, supply: Int, taken: Int = 0) {
  <li>
    <span>{label}</span>
    <svg viewBox="0 0 {supply} 1" preserveAspectRatio="none" aria-hidden="true">
      <rect class="left" width={left} height="1"/>
      <rect class="taken" x={left} width={taken} height="1"/>
    </svg>
    <span>{figure}</span>
  </li>
}
