// What a cut takes off a plant, and what it leaves.
import ./grid { Cell }
import ./plant { Plant, Pot, seedling }
import ./tiles { Piece }

// The pieces that may be chosen for a cut, in the order that they grew.
pub fn choices(plant: Plant) -> List<Piece> {
  first_four = seedling(plant.pot).pieces
  plant.pieces.filter(piece => not first_four.has(piece))
}

pub data Pruned { kept: List<Piece>, cuttings: List<Piece> }

// A piece is listed after the stem that bears it, so one pass finds all that comes off.
pub fn cut(pieces: [Piece], chosen: Piece) -> Pruned {
  // Each piece is either kept or cut off, and no new one appears.
  claim result.kept.size + result.cuttings.size == pieces.size
  claim every piece: Piece {
    pieces.has(piece) == (result.kept.has(piece) or result.cuttings.has(piece))
  }

  // The chosen piece comes off, and every other cutting leads back to it, stem by stem.
  claim not result.kept.has(chosen)
  claim all_grow_from(result.cuttings, chosen)

  // Nothing that grows from a cutting is kept.
  claim if is_in_growing_order(pieces) {
    every piece in result.kept { not result.cuttings.any(stem => stem.bears(piece)) }
  }

  claim if is_in_growing_order(pieces) { is_in_growing_order(result.kept) }

  // Nothing is left hanging in the air.
  claim every soil: Cell {
    if is_joined(pieces, soil) { is_joined(result.kept, soil) }
  }

  var kept = List<Piece>(), cuttings = List<Piece>()
  for i, piece in pieces {
    invariant every done: Piece {
      pieces[..i].has(done) == (kept.has(done) or cuttings.has(done))
    }

    invariant if is_in_growing_order(pieces) {
      every done in kept { not cuttings.any(stem => stem.bears(done)) }
    }

    invariant every soil: Cell {
      if is_joined(pieces, soil) { is_joined(kept, soil) }
    }

    if piece == chosen or cuttings.any(stem => stem.bears(piece)) {
      cuttings.push(piece)
    } else {
      kept.push(piece)
    }
  }

  Pruned { kept, cuttings }
}

spec fn all_grow_from(pieces: [Piece], root: Piece) -> Bool {
  every i, piece in pieces {
    piece == root or any earlier in 0..i { pieces[earlier].bears(piece) }
  }
}

// Whether every piece leads back to the soil, stem by stem.
pub spec fn is_joined(pieces: [Piece], soil: Cell) -> Bool {
  every i, piece in pieces {
    piece.from == soil or any earlier in 0..i { pieces[earlier].bears(piece) }
  }
}

// Whether no piece is listed before a stem that bears it.
pub spec fn is_in_growing_order(pieces: [Piece]) -> Bool {
  every i, stem in pieces {
    every earlier in 0..i { not stem.bears(pieces[earlier]) }
  }
}

// What the claims of `cut` take for granted. Seedlings are sound, and every move keeps them so.
pub spec fn is_sound(plant: Plant) -> Bool {
  is_joined(plant.pieces, plant.pot.soil()) and is_in_growing_order(plant.pieces)
}

pub proof fn seedlings_are_sound(pot: Pot) { claim is_sound(seedling(pot)) }
