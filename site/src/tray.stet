// Your hand: a column for each of your plants, with the two tiles that it drew, and the shears.
import icons { Icon }
import ./aiming
import ./foliage { Leaves, Stems }
import ./grid { Cell }
import ./plant { Pot }
import ./session
import ./spots
import ./tiles { Tile }

pub view Tray() {
  <section class="tray side-you" aria-label="Your tiles">
    for pot in Pot.all {
      if pot.side == :you { <Column pot={pot}/> }
    }
  </section>
}

view Column(pot: Pot) {
  <div class="column" data-hand={pot.name}>
    if not session.board.has(pot) {
      <h3>{pot.label}</h3>
      <p class="gap">"Toppled"</p>
    } else if session.your_seat.drawn_for(pot) is some(drawn) {
      <h3>"{pot.label} " <small class={drawn.stem.build.name}>{drawn.stem.build.name}</small></h3>
      <ShearsButton pot={pot}/>
      <TileButton pot={pot} tile={drawn.stem}/>
      <TileButton pot={pot} tile={drawn.leaf}/>
    } else {
      <h3>{pot.label}</h3>
      <p class="gap">
        if session.was_just_pruned(pot) { "Pruned this round" } else { "Grown this round" }
      </p>
    }
  </div>
}

view ShearsButton(pot: Pot) {
  <button
    class="plain raised shears"
    aria-label="{pot.label}'s shears"
    aria-pressed={aiming.is_holding(pot, :shears)}
    disabled={not aiming.may_pick_up(pot, :shears)}
    on.click={aiming.toggle(pot, :shears)}
  >
    <Icon name={icons.scissors}/>
  </button>
}

view TileButton(pot: Pot, tile: Tile) {
  live fits = spots.has_any(session.board, pot, :tile(tile))

  <button
    class="plain raised tile {tile.build.name}"
    aria-label="{pot.label}'s {tile.kind.name} tile"
    aria-pressed={aiming.is_holding(pot, :tile(tile))}
    disabled={not aiming.may_pick_up(pot, :tile(tile))}
    on.click={aiming.toggle(pot, :tile(tile))}
  >
    <TilePicture key={session.round} tile={tile}/>
    <span>
      if @fits { {tile.kind.name} } else { "no room" }
    </span>
  </button>
}

// The tile is centered in a square, with a ring for the joint that it would grow from.
pub view TilePicture(tile: Tile) {
  joint = Cell { column: 0, row: 0 }
  pieces = tile.pieces(joint, :right)
  xs = pieces.map(piece => piece.at.x()) + [joint.x()]
  middle_x = ((xs.min() else 0) + (xs.max() else 0)) / 2 + 4
  middle_y = (pieces.map(piece => piece.at.y()).min() else 0) / 2
  half = if tile.build == :sturdy { 84 } else { 122 }

  <svg viewBox="{middle_x - half} {middle_y - half} {2 * half} {2 * half}" aria-hidden="true">
    <Stems pieces={pieces}/>
    <Leaves pieces={pieces}/>
    <circle class="joint" cx={joint.x()} r="9"/>
  </svg>
}
