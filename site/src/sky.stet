// Draws what's outside the window.
import ./outlines
import ./sun { Sun }

fn sun_position(slant: F64) -> Text {
  "translate({(480.0 + 200.0 * slant).to_fixed(1)} {(-602.0 + 4.0 * slant * slant).to_fixed(1)})"
}

pub view Backdrop() {
  <path class="glass" d={outlines.pane}/>
  <path
    class="rooftops"
    d="M 0 72 V -90 L 70 -150 L 110 -116 V -150 H 132 V -97 L 140 -90 V -40 H 200 V -190 H 222 V -214 H 240 V -190 H 330 V -70 H 380 L 450 -130 L 520 -70 V -30 H 580 V -170 L 612 -280 L 644 -170 V -100 H 740 V -50 H 790 V -130 L 850 -184 L 880 -157 V -190 H 902 V -137 L 960 -90 V 72 Z"
  />
  <rect class="ledge" y="72" width="960" height="24"/>
}

// Pale stripes that run the way the light does, to aim shadows along.
pub view Rays(slant: F64) {
  <g class="rays" transform="matrix(1 0 {-slant / 2.0} 1 0 0)">
    for x in -768..1728 by 96 { <rect x={x} y="-656" width="48" height="728"/> }
  </g>
}

// The sun, and a ring where it will be next.
pub view SunTrack(slant: F64, next: Sun) {
  <path class="track" d="M 80 -586 Q 480 -618 880 -586"/>
  for stop in Sun.all {
    <circle class="stop" r="5" transform={sun_position(F64(stop.slant))}/>
  }
  <g class="next-sun" transform={sun_position(F64(next.slant))}>
    <circle r="28"/>
    <text y="6">"next"</text>
  </g>
  <g class="sun" transform={sun_position(slant)}>
    for angle in 0..360 by 30 {
      <path d="M -7 -34 L 0 -49 L 7 -34 Z" transform="rotate({F64(angle) + 60.0 * slant})"/>
    }
    <circle r="28"/>
  </g>
}
