// Draws the parts of a plant.
import ./grid { Cell }
import ./outcome { flower_price }
import ./outlines
import ./plant { Plant }
import ./tiles { Piece }

pub view Stems(pieces: [Piece], starved: [Cell] = []) {
  for i, piece in pieces key i {
    <path
      class="stem to-{piece.part.name} {piece.build.name}"
      d={outlines.stem(piece, held: outlines.posture(piece, starved))}
      pathLength="1"
    />
  }
}

pub view Leaves(pieces: [Piece], starved: [Cell] = []) {
  for i, piece in pieces.filter(piece => piece.part == :leaf) key i {
    held = outlines.posture(piece, starved)
    <g class="leaf" transform={outlines.leaf_position(piece)}>
      <path class="blade" d={outlines.blade(held)}/>
      <path class="veins" d={outlines.veins(held)}/>
    </g>
  }
}

// The bud swells, and shows more of its petals, as the plant stores sugar.
pub view Bud(plant: Plant) {
  ripeness = F64(min(plant.sugar, flower_price)) / F64(flower_price)

  <g transform="translate({plant.tip().x()} {plant.tip().y()})">
    <g class="bud" style.scale="{0.7 + 0.7 * ripeness}">
      for angle in 0..360 by 36 {
        <ellipse
          class="petal"
          cy={-3.0 - 9.0 * ripeness}
          rx="3.5"
          ry="6"
          transform="rotate({angle})"
        />
      }
      <circle class="sepals" r="10"/>
      <circle class="eye" r="4"/>
    </g>
  </g>
}
