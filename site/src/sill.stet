// All that both players can see: the plants that are still standing, and the sun.
import json { Json }
import ./grid { Cell }
import ./light
import ./plant { Plant, Pot, seedling }
import ./pruning
import ./sun { Sun }
import ./tiles { Build, Facing, Piece, Tile }

// A move changes one plant, by growing a tile on it or by cutting a piece off.
pub data Move { pot: Pot, deed: Deed }

pub type Deed = grow(tile: Tile, joint: Cell, facing: Facing) | cut(Piece)

pub fn growing(pot: Pot, tile: Tile, joint: Cell, facing: Facing) -> Move {
  Move { pot, deed: :grow(tile, joint, facing) }
}

pub fn cutting(pot: Pot, piece: Piece) -> Move { Move { pot, deed: :cut(piece) } }

pub fn Move.is_cut(self) -> Bool { @deed is :cut(_) }

// What a player picks up to make a move.
pub type Tool = tile(Tile) | shears

pub fn Move.tool(self) -> Tool {
  if @deed is :grow(tile, _, _) { :tile(tile) } else { :shears }
}

// The pieces that it adds.
pub fn Move.pieces(self) -> List<Piece> {
  if @deed is :grow(tile, joint, facing) { tile.pieces(joint, facing) } else { [] }
}

pub fn Move.applied_to(self, plant: Plant) -> Plant {
  claim result.pot == plant.pot and result.sugar == plant.sugar
  claim plant.pot == @pot or result == plant

  // A tile adds its pieces to its own plant, and takes nothing away.
  claim if plant.pot == @pot and not @is_cut() { result.pieces == plant.pieces + @pieces() }

  // A cut leaves just what pruning keeps.
  claim if plant.pot == @pot and @deed is :cut(chosen) {
    result.pieces == pruning.cut(plant.pieces, chosen).kept
  }

  if plant.pot != @pot { return plant }
  match @deed {
    :grow(_, _, _) => plant.with_pieces(@pieces())
    :cut(piece) => Plant { ..plant, pieces: pruning.cut(plant.pieces, piece).kept }
  }
}

pub type Sill { pub readonly plants: List<Plant>, pub readonly sun: Sun }
  // No pot is ever left standing with more strain than it can bear.
  claim every plant in @plants { plant.can_stand(@sun) }
  claim every plant in @plants { is_in_window(plant) }
  claim have_own_pots(@plants)

pub Sill is Json

fn is_in_window(plant: Plant) -> Bool { plant.pieces.all(piece => piece.at.is_in_window()) }

fn have_own_pots(plants: [Plant]) -> Bool {
  claim result == every later in 0..plants.size {
    every earlier in 0..later { plants[earlier].pot != plants[later].pot }
  }

  for i, plant in plants {
    if plants[..i].any(other => other.pot == plant.pot) { return false }
  }

  true
}

// Puts plants on the sill. Those that can't stand under this sun fall off it.
pub fn Sill.new(plants: [Plant], sun: Sun) -> Sill {
  require plants.all(is_in_window), have_own_pots(plants)
  claim result.plants == plants.filter(plant => plant.can_stand(sun)) and result.sun == sun
  claim every plant in plants { result.has(plant.pot) == plant.can_stand(sun) }

  Sill { plants: plants.filter(plant => plant.can_stand(sun)), sun }
}

pub fn Sill.plant(self, pot: Pot) -> Plant? {
  claim (result is none) == not @has(pot)
  claim every plant in @plants {
    if plant.pot == pot { result == plant }
  }

  @plants.first_where(plant => plant.pot == pot)
}

pub fn Sill.has(self, pot: Pot) -> Bool { @plants.any(plant => plant.pot == pot) }

// Those of these plants whose pots aren't on the sill.
pub fn Sill.missing(self, plants: [Plant]) -> List<Plant> {
  plants.filter(plant => not @has(plant.pot))
}

pub fn Sill.canopy(self) -> List<Cell> {
  claim result.size == @plants.sum(plant => plant.leaves().size)
  claim every cell: Cell {
    result.has(cell) == (any plant in @plants { plant.has_leaf_at(cell) })
  }

  @plants.flat_map(plant => plant.leaves())
}

pub fn Sill.shadows(self) -> List<light.Shadow> {
  // Each leaf throws a shadow, and nothing else does.
  claim result.size == @canopy().size
  claim every i, leaf in @canopy() { light.is_thrown_by(result[i], leaf, @sun) }

  light.shadows(@canopy(), @sun)
}

// The leaves that the page puts a sparkle on.
pub fn Sill.lit_leaves(self) -> List<Cell> {
  spec drawn = @shadows()
  claim result == @canopy().filter(leaf => light.is_touched_by_sunlight(leaf, drawn))

  canopy = @canopy()
  canopy.filter(leaf => light.is_lit(leaf, canopy, @sun))
}

// The leaves that the page draws drooping.
pub fn Sill.starved_leaves(self) -> List<Cell> {
  spec drawn = @shadows()
  claim result == @canopy().filter(leaf => not light.is_touched_by_sunlight(leaf, drawn))

  // A leaf that sparkles never droops, and every other leaf of a standing plant does.
  spec sparkling = @lit_leaves()
  claim every leaf in sparkling { not result.has(leaf) }
  claim every leaf in @canopy() { sparkling.has(leaf) or result.has(leaf) }

  canopy = @canopy()
  canopy.filter(leaf => not light.is_lit(leaf, canopy, @sun))
}

pub fn Sill.lit_count(self, plant: Plant) -> Int {
  claim result == light.count_touched(plant.leaves(), @shadows())

  light.count_lit(plant.leaves(), @canopy(), @sun)
}

// A plant is sunny if more than half of its leaves are lit, and otherwise it's shaded.
pub fn Sill.earned_build(self, plant: Plant) -> Build {
  spec touched = light.count_touched(plant.leaves(), @shadows())
  claim (result == :sturdy) == (touched > plant.leaves().size - touched)

  if 2 * @lit_count(plant) > plant.leaves().size { :sturdy } else { :spindly }
}

// A stem can slip behind a leaf, but a leaf needs an empty square.
fn Sill.has_room_for(self, piece: Piece) -> Bool {
  piece.at.is_in_window() and @plants.all(plant => plant.pieces.all(other => {
    other.at != piece.at or (other.part == :leaf and piece.part != :leaf)
  }))
}

// Whether the piece's square is in the window and has no stem, nor a leaf if the piece is one.
pub spec fn Sill.fits(self, piece: Piece) -> Bool {
  is_free = every plant in @plants {
    every other in plant.pieces {
      if other.at == piece.at { other.part == :leaf and piece.part is :stalk | :shoot }
    }
  }

  0 <= piece.at.column < 20 and 0 <= piece.at.row < 12 and is_free
}

pub fn Sill.allows(self, move: Move) -> Bool {
  spec is_on_plant = any plant in @plants {
    plant.pot == move.pot
      and (match move.deed {
        :grow(tile, joint, _) => plant.is_joint(joint, tile.kind)
        :cut(piece) => plant.pieces.has(piece) and not seedling(plant.pot).pieces.has(piece)
      })
  }

  claim result == (is_on_plant and every piece in move.pieces() { @fits(piece) })
  claim if result { move.pieces().all(piece => piece.at.is_in_window()) }

  plant = @plant(move.pot) else return false
  match move.deed {
    :grow(tile, joint, _) =>
      plant.joints(tile.kind).has(joint) and move.pieces().all(piece => @has_room_for(piece))
    :cut(piece) => pruning.choices(plant).has(piece)
  }
}

// Every way to prune this plant, including those that would topple it.
pub fn Sill.cuts(self, pot: Pot) -> List<Move> {
  claim every move in result { @allows(move) and move.pot == pot and move.is_cut() }
  claim every move: Move {
    if move.pot == pot and move.is_cut() and @allows(move) { result.has(move) }
  }

  plant = @plant(pot) else return []
  pruning.choices(plant).map(piece => cutting(pot, piece))
}

// The pieces that the move takes off.
pub fn Sill.cuttings(self, move: Move) -> List<Piece> {
  claim move.is_cut() or result.is_empty()
  claim every plant in @plants {
    if plant.pot == move.pot and move.deed is :cut(chosen) {
      result == pruning.cut(plant.pieces, chosen).cuttings
    }
  }

  (some(plant), :cut(piece)) = (@plant(move.pot), move.deed) else return []
  pruning.cut(plant.pieces, piece).cuttings
}

// Every way to add this tile to this plant, including those that would topple it.
pub fn Sill.moves(self, pot: Pot, tile: Tile) -> List<Move> {
  claim every move in result {
    @allows(move) and move.pot == pot and move.tool() == :tile(tile)
  }

  claim every move: Move {
    if move.pot == pot and move.tool() == :tile(tile) and @allows(move) { result.has(move) }
  }

  plant = @plant(pot) else return []
  joints = plant.joints(tile.kind)
  var moves = List<Move>()
  for i, facing in Facing.all {
    invariant every done in Facing.all[..i] { @are_listed(moves, pot, tile, joints, done) }

    for j, joint in joints {
      invariant @are_listed(moves, pot, tile, joints[..j], facing)

      move = growing(pot, tile, joint, facing)
      if @allows(move) { moves.push(move) }
    }
  }

  moves
}

// Whether `moves` has each way that's allowed to put the tile on these joints.
spec fn Sill.are_listed(
  self,
  moves: [Move],
  pot: Pot,
  tile: Tile,
  joints: [Cell],
  facing: Facing,
) -> Bool {
  every joint in joints {
    move = growing(pot, tile, joint, facing)
    if @allows(move) { moves.has(move) }
  }
}

// The plants with the move made, before any pot has had time to fall.
pub fn Sill.plants_with(self, move: Move) -> List<Plant> {
  claim result.size == @plants.size
  claim every i, plant in @plants { result[i] == move.applied_to(plant) }
  claim if move.pieces().all(piece => piece.at.is_in_window()) { result.all(is_in_window) }

  @plants.map(plant => move.applied_to(plant))
}

pub fn Sill.after_move(self, move: Move) -> Sill {
  require @allows(move)
  spec grown = @plants_with(move)
  claim result.plants == grown.filter(plant => plant.can_stand(@sun)) and result.sun == @sun

  // A move never topples or changes any plant but its own.
  claim every plant in @plants { plant.pot == move.pot or result.plants.has(plant) }

  Sill(@plants_with(move), @sun)
}

// No tile or cut ever leaves a piece that isn't joined to its pot.
pub proof fn moves_keep_plants_sound(sill: Sill, move: Move, plant: Plant) {
  require sill.plants.has(plant), pruning.is_sound(plant)
  require sill.allows(move), move.applied_to(plant) returns _
  claim pruning.is_sound(move.applied_to(plant))
}

pub fn Sill.after_harvest(self) -> Sill {
  // Each plant stores one sugar for each of its leaves that the drawn sunlight touches.
  spec drawn = @shadows()
  claim result.plants.size == @plants.size and result.sun == @sun
  claim every i, plant in @plants {
    touched = light.count_touched(plant.leaves(), drawn)
    result.plants[i].sugar == plant.sugar + touched
      and result.plants[i].pot == plant.pot
      and result.plants[i].pieces == plant.pieces
  }

  fed = @plants.map(plant => Plant { ..plant, sugar: plant.sugar + @lit_count(plant) })
  Sill { plants: fed, sun: @sun }
}

// A harvest gives each plant one sugar for each of its leaves that sparkles, and no sparkle is
// unpaid.
pub proof fn sparkles_are_harvested(sill: Sill) {
  require sill.canopy() returns _, sill.shadows() returns _
  require sill.lit_leaves() returns _, sill.after_harvest() returns _

  spec sparkling = sill.lit_leaves()
  spec fed = sill.after_harvest().plants
  claim every i, plant in sill.plants {
    fed[i].sugar == plant.sugar + plant.leaves().count(leaf => sparkling.has(leaf))
  }

  claim fed.sum(plant => plant.sugar) == sill.plants.sum(plant => plant.sugar) + sparkling.size

  spec drawn = sill.shadows()
  prove every plant in sill.plants {
    plant.leaves().count(leaf => sparkling.has(leaf)) == light.count_touched(plant.leaves(), drawn)
  } by {
    count_same(
      plant.leaves(),
      leaf => sparkling.has(leaf),
      leaf => light.is_touched_by_sunlight(leaf, drawn),
    )
  }

  gains_add_up(sill.plants, fed, drawn)
  prove sill.canopy() == sill.plants.flat_map(plant => plant.leaves())
  prove sparkling.size == light.count_touched(sill.canopy(), drawn)
}

proof fn gains_add_up(plants: [Plant], fed: [Plant], drawn: [light.Shadow]) {
  require fed.size == plants.size
  require every i, plant in plants {
    fed[i].sugar == plant.sugar + light.count_touched(plant.leaves(), drawn)
  }

  claim fed.sum(plant => plant.sugar)
    == plants.sum(plant => plant.sugar)
      + light.count_touched(plants.flat_map(plant => plant.leaves()), drawn)

  if plants.size > 0 {
    gains_add_up(plants[..plants.size - 1], fed[..fed.size - 1], drawn)
  }
}

pub fn Sill.under_next_sun(self) -> Sill { Sill(@plants, @sun.next()) }
