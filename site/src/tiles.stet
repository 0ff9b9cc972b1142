// The tiles, and the pieces that each one puts on the grid.
import json { Json }
import ./grid { Cell }

pub type Build = sturdy | spindly

Build is Json

// A stem tile lengthens the stalk from its tip. A leaf tile branches off any joint of the stalk.
pub type Kind = stem | leaf

// How many squares across and up from the joint that a tile grows on.
pub type Offset = (Int, Int)

// A tile's stem passes through `path`, and its leaves grow from the end of that.
pub table Tile | build: Build | kind: Kind | path: [Offset]                   | leaves: [Offset] {
  stub         | :sturdy      | :stem      | [(0, 1)]                         | [(1, 1)]
  post         | :sturdy      | :stem      | [(0, 1)]                         | [(1, 2)]
  knee         | :sturdy      | :stem      | [(1, 1)]                         | [(2, 1)]
  pair         | :sturdy      | :leaf      | []                               | [(-1, 1), (1, 1)]
  sprig        | :sturdy      | :leaf      | [(1, 1)]                         | [(2, 2)]
  mitten       | :sturdy      | :leaf      | [(1, 0)]                         | [(2, 0), (2, 1)]
  bolt         | :spindly     | :stem      | [(0, 1), (0, 2), (1, 3)]         | [(2, 3)]
  swoon        | :spindly     | :stem      | [(0, 1), (1, 2), (2, 3)]         | [(3, 3)]
  crane        | :spindly     | :stem      | [(1, 1), (1, 2), (1, 3), (2, 4)] | [(1, 4)]
  reach        | :spindly     | :leaf      | [(1, 1), (2, 1), (3, 1)]         | [(4, 1)]
  fork         | :spindly     | :leaf      | [(1, 1), (2, 2)]                 | [(3, 2), (1, 3)]
  lunge        | :spindly     | :leaf      | [(1, 1), (2, 2), (3, 2)]         | [(4, 2)]
}

Tile is Json

// Every sturdy tile is shorter than every spindly one.
claim every short: Tile {
  every long: Tile {
    if short.build == :sturdy and long.build == :spindly { short.path.size < long.path.size }
  }
}

// No tile's stem passes through a square twice.
claim every tile: Tile {
  every i, offset in tile.path {
    every earlier in 0..i { tile.path[earlier] != offset }
  }
}

// There's a bag for each build and kind, which holds this many tiles and never runs out.
pub const bag_size = 3

pub type Roll = Int where 0 <= it < bag_size

pub fn from_bag(build: Build, kind: Kind, roll: Roll) -> Tile {
  claim result.build == build and result.kind == kind

  Tile.all.filter(tile => tile.build == build and tile.kind == kind)[roll]
}

// Each tile comes up on just one roll, so a fair roll makes a bag's tiles equally likely.
claim every tile: Tile {
  [0, 1, 2].count(roll => from_bag(tile.build, tile.kind, roll) == tile) == 1
}

// A shoot is a stem that branches off the stalk.
pub type Part = stalk | shoot | leaf

Part is Json

// A piece fills the square `at`, and is joined to the stem in the square `from`.
pub data Piece { part: Part, build: Build, from: Cell, at: Cell }

Piece is Json

// Nothing grows from a leaf, even one that shares its square with a stem.
pub fn Piece.bears(self, other: Piece) -> Bool { @part != :leaf and @at == other.from }

pub table Facing | sign: Int {
  left           | -1
  right          | 1
}

pub fn Tile.pieces(self, joint: Cell, facing: Facing) -> List<Piece> {
  // The stem comes first, and then the leaves, each where the table puts it.
  claim result.size == @path.size + @leaves.size
  claim every piece in result { piece.build == @build }
  claim every i, offset in @path {
    is_offset(result[i].at, joint, offset, facing)
      and result[i].part == (if @kind == :stem { :stalk } else { :shoot })
  }

  claim every i, offset in @leaves {
    piece = result[@path.size + i]
    is_offset(piece.at, joint, offset, facing) and piece.part == :leaf
  }

  // Each piece grows from the length of stem before it, or else from the joint.
  claim every i, piece in result {
    lengths_before = min(i, @path.size)
    piece.from == (if lengths_before == 0 { joint } else { result[lengths_before - 1].at })
  }

  part: Part = if @kind == :stem { :stalk } else { :shoot }
  var pieces = List<Piece>(), from = joint
  for offset in @path {
    at = shifted(joint, offset, facing)
    pieces.push(Piece { part, build: @build, from, at })
    from = at
  }

  for offset in @leaves {
    pieces.push(Piece { part: :leaf, build: @build, from, at: shifted(joint, offset, facing) })
  }

  pieces
}

// A tile that faces left is mirrored.
pub spec fn is_offset(cell: Cell, joint: Cell, offset: Offset, facing: Facing) -> Bool {
  across = if facing == :right { cell.column - joint.column } else { joint.column - cell.column }
  across == offset.0 and cell.row - joint.row == offset.1
}

fn shifted(joint: Cell, offset: Offset, facing: Facing) -> Cell {
  (across, up) = offset
  Cell { column: joint.column + facing.sign * across, row: joint.row + up }
}

pub fn leaf_cells(pieces: [Piece]) -> List<Cell> {
  // Every leaf is listed, and nothing else is.
  claim result.size == pieces.count(piece => piece.part == :leaf)
  claim every cell: Cell {
    result.has(cell) == (any piece in pieces { piece.part == :leaf and piece.at == cell })
  }

  pieces.filter(piece => piece.part == :leaf).map(piece => piece.at)
}
