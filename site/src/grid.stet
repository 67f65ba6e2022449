// A grid's cages, each with its net and its fish.
import json { Json }
import ./mooring { Mooring }
import ./stock { Stock }

// `passes` is the share of its speed that water keeps as it goes through one wall of the net.
pub table Net | label: Str | passes: F64 {
  clean       | "Clean"    | 0.9
  fouled      | "Fouled"   | 0.8
  clogged     | "Clogged"  | 0.65
}

pub Net is Json

// What the manager enters for one cage.
pub data Pen { net: Net = :clean, stock: Stock = Stock {} }
pub Pen is Json

pub data Grid { mooring: Mooring, pens: List<Pen> }
  where pens.size == mooring.rows * mooring.columns

pub Grid is Json

pub fn Grid.empty(mooring: Mooring) -> Grid {
  Grid { mooring, pens: List.filled(mooring.rows * mooring.columns, Pen {}) }
}

// Each pen stays in its row and column. New ones are empty, and any that are cut off are dropped.
pub fn Grid.remoored(self, mooring: Mooring) -> Grid {
  claim result.mooring == mooring
  claim every row in 0..mooring.rows {
    every column in 0..mooring.columns {
      result.pen_at(row, column) == (@pen_at(row, column) else Pen {})
    }
  }

  pens = List.filled_by(mooring.rows * mooring.columns, index => {
    (row, column) = (index / mooring.columns, index % mooring.columns)
    is_kept = row < @mooring.rows and column < @mooring.columns
    if is_kept { @pens[row * @mooring.columns + column] } else { Pen {} }
  })

  Grid { mooring, pens }
}

pub spec fn Grid.pen_at(self, row: Int, column: Int) -> Pen? {
  if row < @mooring.rows and column < @mooring.columns {
    @pens.get(row * @mooring.columns + column)
  } else {
    none
  }
}

pub fn Grid.fish(self) -> Int { @pens.sum(pen => pen.stock.fish) }
