// Plants and draws for tests to start from.
import ./grid { Cell }
import ./hand { Luck }
import ./plant { Plant, Pot, seedling }
import ./tiles { Facing, Roll, Tile }

pub fn at(column: Int, row: Int) -> Cell { Cell { column, row } }

// A seedling with each of these tiles added at its tip in turn.
pub fn plant_with(pot: Pot, facing: Facing, added: [Tile], sugar: Int = 0) -> Plant {
  var grown = Plant { ..seedling(pot), sugar }
  for tile in added { grown = grown.with_pieces(tile.pieces(grown.tip(), facing)) }

  grown
}

pub fn same_luck(stem: Roll, leaf: Roll) -> Luck { Luck { stems: [stem; 6], leaves: [leaf; 6] } }
