// One seedling in its pot, and how hard it leans.
import json { Json }
import ./grid { Cell }
import ./sun { Sun }
import ./tiles { Kind, Piece }

// A pot topples if its plant leans harder than this, either way.
pub const strain_limit = 24

pub type Side = you | computer

pub fn Side.other(self) -> Side {
  claim result != self

  if self == :you { :computer } else { :you }
}

// The pots, from left to right.
pub table Pot | label: Str | side: Side | column: Int {
  pip         | "Pip"      | :you       | 2
  spike       | "Spike"    | :computer  | 5
  dot         | "Dot"      | :you       | 8
  vera        | "Vera"     | :computer  | 11
  bea         | "Bea"      | :you       | 14
  lurch       | "Lurch"    | :computer  | 17
}

Pot is Json

claim every side: Side { Pot.all.count(pot => pot.side == side) == 3 }

pub fn Pot.soil(self) -> Cell { Cell { column: @column, row: -1 } }

pub data Plant { key pot: Pot, pieces: List<Piece>, sugar: Int = 0 }

Plant is Json

pub fn seedling(pot: Pot) -> Plant {
  soil = pot.soil()
  base = Cell { ..soil, row: 0 }
  tip = Cell { ..soil, row: 1 }
  Plant {
    pot,
    pieces: [
      Piece { part: :stalk, build: :sturdy, from: soil, at: base },
      Piece { part: :stalk, build: :sturdy, from: base, at: tip },
      Piece { part: :leaf, build: :sturdy, from: base, at: Cell { ..tip, column: pot.column - 1 } },
      Piece { part: :leaf, build: :sturdy, from: base, at: Cell { ..tip, column: pot.column + 1 } },
    ],
  }
}

pub spec fn Plant.has_leaf_at(self, cell: Cell) -> Bool {
  any piece in @pieces { piece.part == :leaf and piece.at == cell }
}

pub fn Plant.leaves(self) -> List<Cell> {
  claim result.size == @pieces.count(piece => piece.part == :leaf)
  claim every cell: Cell { result.has(cell) == @has_leaf_at(cell) }

  tiles.leaf_cells(@pieces)
}

// The top of the stalk, where the bud is.
pub fn Plant.tip(self) -> Cell {
  claim every i, piece in @pieces {
    is_newest = every later in (i + 1)..@pieces.size { @pieces[later].part != :stalk }
    if piece.part == :stalk and is_newest { result == piece.at }
  }

  @pieces.last_where(piece => piece.part == :stalk)?.at else @pot.soil()
}

// A stem tile goes on the stalk's tip, and a leaf tile anywhere on the stalk.
pub spec fn Plant.is_joint(self, cell: Cell, kind: Kind) -> Bool {
  if kind == :stem { return cell == @tip() }
  any piece in @pieces { piece.part == :stalk and piece.at == cell }
}

// Where a tile of this kind can grow from.
pub fn Plant.joints(self, kind: Kind) -> List<Cell> {
  claim every cell: Cell { result.has(cell) == @is_joint(cell, kind) }

  match kind {
    :stem => [@tip()]
    :leaf => @pieces.filter(piece => piece.part == :stalk).map(piece => piece.at)
  }
}

// How hard the plant pulls its pot to the right, or to the left if it's negative.
pub fn Plant.lean(self, sun: Sun) -> Int {
  claim result == @overhang() + @spindly_lengths() * (Int(sun) - Int(Sun.noon))

  @pieces.sum(piece => pull(piece, @pot, sun))
}

// How many columns its pieces are to the right of its pot, in all.
pub spec fn Plant.overhang(self) -> Int { @pieces.sum(piece => piece.at.column - @pot.column) }

pub spec fn Plant.spindly_lengths(self) -> Int {
  @pieces.count(piece => piece.build == :spindly and piece.part is :stalk | :shoot)
}

// A piece pulls by its distance from the pot, and a spindly stem also bends toward the sun.
fn pull(piece: Piece, pot: Pot, sun: Sun) -> Int {
  bends = piece.build == :spindly and piece.part != :leaf
  piece.at.column - pot.column + (if bends { sun.slant } else { 0 })
}

pub fn Plant.can_stand(self, sun: Sun) -> Bool {
  claim result == (-24 <= @lean(sun) <= 24)

  -strain_limit <= @lean(sun) <= strain_limit
}

// The sun never pulls over a plant that has had only sturdy tiles.
pub proof fn sturdy_plants_outlast_the_sun(plant: Plant, now: Sun, later: Sun) {
  require every piece in plant.pieces { piece.build == :sturdy }
  claim plant.can_stand(later) == plant.can_stand(now)
}

// No pot starts out under strain, whoever owns it.
pub proof fn seedlings_stand_straight(pot: Pot, sun: Sun) { claim seedling(pot).lean(sun) == 0 }

pub fn Plant.with_pieces(self, added: [Piece]) -> Plant {
  Plant { ..self, pieces: @pieces + added }
}
