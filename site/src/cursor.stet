// How the four arrow keys move over a grid that has six directions.
import ./rules/cave { Cave }
import ./rules/grid { Spot }

pub type Arrow = left | right | up | down

pub table arrow_of(key: Str) -> Arrow? {
  "ArrowLeft"  => :left
  "ArrowRight" => :right
  "ArrowUp"    => :up
  "ArrowDown"  => :down
  else         => none
}

// The way that an arrow on the screen points on the grid.
pub fn Arrow.on_grid(self, is_turned: Bool) -> Arrow {
  if is_turned { turned(self) } else { self }
}

table turned(arrow: Arrow) -> Arrow {
  :left  => :up
  :right => :down
  :up    => :left
  :down  => :right
}

// The tile that an arrow leads to. It stays put if there's only rock that way.
pub fn step(cave: Cave, from: Spot, arrow: Arrow) -> Spot {
  (column, row) = (grid.column_of(from), grid.row_of(from))

  // Leaning one way on even rows and the other on odd rows keeps a run of presses in line.
  lean = if row % 2 == 0 { 1 } else { -1 }
  choices: List<(Int, Int)> = match arrow {
    :left => [(column - 2, row)]
    :right => [(column + 2, row)]
    :up => [(column + lean, row - 1), (column - lean, row - 1)]
    :down => [(column + lean, row + 1), (column - lean, row + 1)]
  }

  spots = choices.filter_map(((x, y)) => grid.spot_at(x, y))
  spots.first_where(spot => cave.tiles[spot].ground != :wall) else from
}

// The nearest tile that way, across any rock, for a made cave whose chambers don't join. It stays
// in its row, or goes to the nearest row that has any tiles.
pub fn leap(cave: Cave, from: Spot, arrow: Arrow) -> Spot {
  row = grid.row_of(from)
  ahead = cave.spots_where(tile => tile.ground != :wall).filter(spot => match arrow {
    :left => grid.row_of(spot) == row and spot < from
    :right => grid.row_of(spot) == row and spot > from
    :up => grid.row_of(spot) < row
    :down => grid.row_of(spot) > row
  })

  ahead.min_by(spot => ((grid.row_of(spot) - row).abs(), grid.distance(from, spot))) else from
}
