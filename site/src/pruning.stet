// What a cut takes off a plant, and what it leaves.
import ./plant { Plant, seedling }
import ./tiles { Piece }

// The pieces that may be chosen for a cut, in the order that they grew.
pub fn choices(plant: Plant) -> List<Piece> {
  first_four = seedling(plant.pot).pieces
  plant.pieces.filter(piece => not first_four.has(piece))
}

pub data Pruned { kept: List<Piece>, cuttings: List<Piece> }

// A piece is listed after the stem that bears it, so one pass finds all that comes off.
pub fn cut(pieces: [Piece], chosen: Piece) -> Pruned {
  var kept = List<Piece>(), cuttings = List<Piece>()
  for piece in pieces {
    if piece == chosen or cuttings.any(stem => stem.bears(piece)) {
      cuttings.push(piece)
    } else {
      kept.push(piece)
    }
  }

  Pruned { kept, cuttings }
}
