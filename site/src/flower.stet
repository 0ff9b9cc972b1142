// Draws the winning sunflower.
import ./plant { Plant }

// Real sunflowers set each seed this many degrees round from the last.
const golden_angle = 137.508

pub view Flower(plant: Plant) {
  <g class="flower" transform="translate({plant.tip().x()} {plant.tip().y()})">
    for angle in 0..360 by 20 {
      <g transform="rotate({angle})">
        <circle class="pollen" r="6" style.animation-delay="{500 + angle % 60 * 9}ms"/>
      </g>
    }
    <g class="head">
      <g class="back"><Petals first_angle={12}/></g>
      <g class="front"><Petals first_angle={0}/></g>
      <circle class="disc" r="34"/>
      for seed in 1..70 {
        <circle
          class="seed"
          cx={3.6 * F64(seed).sqrt()}
          r="1.9"
          transform="rotate({golden_angle * F64(seed)})"
        />
      }
    </g>
  </g>
}

view Petals(first_angle: Int) {
  for angle in first_angle..360 by 24 {
    <path d="M 0 -28 Q -24 -56 0 -86 Q 24 -56 0 -28 Z" transform="rotate({angle})"/>
  }
}
