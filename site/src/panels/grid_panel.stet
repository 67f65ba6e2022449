// One grid's place and shape.
import icons { Icon }
import ../cage { Letter }
import ../layout { change_mooring }
import ../mooring { Mooring }
import ../plan
import ../selection
import ./change_button { ChangeButton }
import ./field { Field }
import ./heading_chart { HeadingChart }

pub view GridPanel() {
  <header>
    <h2>
      if selection.letter is some(letter) { "Grid {letter}" } else { "No grids yet" }
    </h2>
    <button class="small" class.primary={selection.letter is none} on.click={layout.add_grid()}>
      <Icon name={icons.plus}/>"Add grid"
    </button>
    if selection.letter is some(letter) {
      <ChangeButton
        class="small icon"
        aria-label="Remove grid {letter}"
        data-tip="Remove grid"
        basis={letter}
        on.press={layout.remove_grid(letter)}
      >
        <Icon name={icons.trash}/>
      </ChangeButton>
    }
  </header>
  if plan.farm.grids.size > 1 {
    <div class="segmented" role="group" aria-label="Grids">
      for other in plan.farm.grids.keys().sorted() key "{other}" {
        <button aria-pressed={other == selection.letter} on.click={selection.show_grid(other)}>
          "{other}"
        </button>
      }
    </div>
  }
  if selection.letter is some(letter) and plan.farm.grids.get(letter) is some(grid) {
    <MooringFields key="{letter}" letter={letter} shape={grid.mooring}/>
    <HeadingChart letter={letter} heading={grid.mooring.heading}/>
  } else {
    <p class="empty">"A grid is a set of cages that are moored together in rows."</p>
  }
}

view MooringFields(letter: Letter, shape: Mooring) {
  <div class="fields three">
    <Field
      label="Center, east"
      unit="m"
      inputmode="numeric"
      shown={shape.east}
      on.enter={change_mooring(letter, it => it.east = value)}
    />
    <Field
      label="Center, north"
      unit="m"
      inputmode="numeric"
      shown={shape.north}
      on.enter={change_mooring(letter, it => it.north = value)}
    />
    <Field
      label="Heading"
      unit="°"
      inputmode="numeric"
      shown={shape.heading}
      on.enter={change_mooring(letter, it => it.heading = value)}
    />
    <Field
      label="Rows"
      inputmode="numeric"
      shown={shape.rows}
      on.enter={change_mooring(letter, it => it.rows = value)}
    />
    <Field
      label="Cages in a row"
      inputmode="numeric"
      shown={shape.columns}
      on.enter={change_mooring(letter, it => it.columns = value)}
    />
    <Field
      label="Gap"
      unit="m"
      inputmode="numeric"
      shown={shape.gap}
      on.enter={change_mooring(letter, it => it.gap = value)}
    />
    <Field
      label="Diameter"
      unit="m"
      inputmode="numeric"
      shown={shape.diameter}
      on.enter={change_mooring(letter, it => it.diameter = value)}
    />
    <Field
      label="Net depth"
      unit="m"
      inputmode="numeric"
      shown={shape.depth}
      on.enter={change_mooring(letter, it => it.depth = value)}
    />
  </div>
}
