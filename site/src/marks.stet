// Draws the marks that explain the light, and those that belong to a preview.
import ./aiming
import ./forecast { Peek }
import ./grid { Cell }
import ./light
import ./outlines
import ./plant { Plant }
import ./recap
import ./spotlight
import ./sun { Sun }
import ./tiles { Piece }

// A grain of sugar on each leaf that would score now.
pub view Sparkles(leaves: [Cell]) {
  for i, leaf in leaves key i {
    <g class="sparkle" transform="translate({leaf.x()} {leaf.y()})">
      <path d="M 0 -25 q 2 7 9 9 q -7 2 -9 9 q -2 -7 -9 -9 q 7 -2 9 -9 Z"/>
    </g>
  }
}

// Stripes over the shadows of the tile that's being tried.
pub view TrialShadows(pieces: [Piece], sun: Sun, lag: F64) {
  <pattern id="stripes" width="8" height="8" patternUnits="userSpaceOnUse">
    <rect class="stripe" width="8" height="2.5"/>
  </pattern>
  <path
    class="trial-shadow"
    fill="url(#stripes)"
    d={outlines.shadows(light.shadows(tiles.leaf_cells(pieces), sun), lag)}
  />
}

// A rim around some pieces, which goes behind them.
pub view Halo(pieces: [Piece]) {
  <g class="halo"><Silhouette pieces={pieces} starved={aiming.starved}/></g>
}

// A rim around one whole plant. It goes behind every leaf, so it hides the light on none.
pub view PickedOut() {
  for plant in aiming.shown.sill.plants + aiming.shown.toppling {
    if plant.pot == spotlight.picked_out {
      <g class="picked-out"><Silhouette pieces={plant.pieces} starved={aiming.starved}/></g>
    }
  }
}

// The computer's tile glows for a moment, so that you can find it.
pub view LastMove() {
  move = recap.last_move else return

  if move.pot.side == :computer {
    <g class="last-move" key={move.pot.name}><Halo pieces={move.pieces()}/></g>
  }
}

// The sugar that each lit leaf has just stored floats up from it.
pub view Gains(leaves: [Cell]) {
  for i, leaf in leaves key i {
    <text class="gain" x={leaf.x()} y={leaf.y() - 18} style.animation-delay="{leaf.column * 15}ms">
      "+1"
    </text>
  }
}

// A plant that would fall throws no shadow and stores no sugar, so it's only an outline.
pub view Doom(plant: Plant) {
  <g class="doom">
    <g class="doom-rim"><Silhouette pieces={plant.pieces}/></g>
    <g class="doom-line"><Silhouette pieces={plant.pieces}/></g>
    <g transform="translate({plant.pot.soil().x()} 60) rotate(-8)">
      <rect x="-62" y="-20" width="124" height="40" rx="8"/>
      <text y="8">"Topples!"</text>
    </g>
  </g>
}

// What a cut would take throws no shadow either. Its leaves are hollow, so the light shows through.
pub view TrialCut(pieces: [Piece]) {
  <g class="trial-cut"><Cuttings pieces={pieces}/></g>
}

// Cuttings hang where they grew for a moment, so that you can find them, and then drop.
pub view Dropping(pieces: [Piece]) {
  <g class="dropping"><Cuttings pieces={pieces}/></g>
}

view Cuttings(pieces: [Piece]) {
  <g class="cut-rim"><Silhouette pieces={pieces}/></g>
  <g class="cut-line"><Silhouette pieces={pieces}/></g>
}

view Silhouette(pieces: [Piece], starved: [Cell] = []) {
  for i, piece in pieces key i {
    held = outlines.posture(piece, starved)
    <path d={outlines.stem(piece, held: held)}/>
    if piece.part == :leaf {
      <path class="blade" d={outlines.blade(held)} transform={outlines.leaf_position(piece)}/>
    }
  }
}

pub view Losses(leaves: [Cell]) {
  for i, leaf in leaves key i {
    <g class="loss" transform="translate({leaf.x()} {leaf.y()})">
      <circle cy="-22" r="13"/>
      <text y="-17">"−1"</text>
    </g>
  }
}

// The other places where the tile or the shears could go, and a cross where the shears are.
pub view Spots() {
  for i, spot in aiming.options key i {
    if spot.move != aiming.aim {
      <circle class="spot" cx={spot.x} cy={spot.y} r={if aiming.is_cutting { 5 } else { 7 }}/>
    } else if aiming.is_cutting {
      <g class="snip" transform="translate({spot.x} {spot.y})">
        <circle r="12"/>
        <path d="M -5 -5 L 5 5 M -5 5 L 5 -5"/>
      </g>
    }
  }
}

// SVG can't size a box to its text, so each of these is a little wider than that peek's longest
// words, in the type that marks.css gives them. marks.tests measures that they fit.
table banner_width(peek: Peek) -> Int {
  :next_round          => 380
  :next_round_in_doubt => 640
  :last_fall           => 560
  :last_fall_in_doubt  => 700
  :no_next_round       => 520
}

// It lies along the sill's edge, since a sun or a leaf can be almost anywhere above that.
pub view PeekLabel(sun: Sun) {
  peek = forecast.of_peek(aiming.prospect, aiming.awaits_harvest)
  width = banner_width(peek)

  <g class="peek" transform="translate(480 105)">
    <rect x={-width / 2} y="-15" width={width} height="30" rx="15"/>
    <text y="7">{peek.words(sun)}</text>
  </g>
}
