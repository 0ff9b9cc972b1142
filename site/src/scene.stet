// Draws the window, and all that stands in it.
import ./aiming
import ./foliage { Bud, Leaves, Stems }
import ./light
import ./outlines { view_height, view_left, view_top, view_width }
import ./pottery { Flowerpot }
import ./sill { Sill }
import ./sky

fn aim_with(event: PointerEvent) {
  scale = F64(view_width) / event.width
  aiming.point_at(F64(view_left) + event.x * scale, F64(view_top) + event.y * scale)
}

// Everything is painted in sunlit colors, and then again in blues, clipped to the shadows. So what
// looks lit depends on the shadows' outline alone.
pub view Scene(sill: Sill) {
  // A finger can't hover, so its tap only aims, or it would commit to a tile with no preview.
  var can_hover = true

  <svg
    class="scene"
    viewBox="{view_left} {view_top} {view_width} {view_height}"
    role="img"
    aria-label="The windowsill"
    class.aiming={aiming.aim is not none}
    on.pointerdown={@can_hover = not (event.touch or event.pen)}
    on.pointermove={if not event.touch { aim_with(event) }}
    on.click={if @can_hover { aiming.commit() } else { aim_with(event) }}
  >
    <clipPath id="pane"><rect y="-656" width="960" height="752"/></clipPath>
    <clipPath id="shadows"><path d={outlines.shadows(sill.shadows(), 0.0)}/></clipPath>
    <rect class="frame" x="-13" y="-669" width="986" height="772" rx="8"/>
    <g clip-path="url(#pane)">
      <g class="in-sun">
        <sky.Backdrop/>
        <sky.Rays slant={F64(sill.sun.slant)}/>
        <sky.SunTrack slant={F64(sill.sun.slant)} next={sill.sun.next()}/>
        <Plants sill={sill}/>
      </g>
      <g class="in-shade" clip-path="url(#shadows)">
        <sky.Backdrop/>
        <Plants sill={sill}/>
      </g>
    </g>
    <rect class="pane-edge" y="-656" width="960" height="752"/>
    <rect class="frame" x="-18" y="96" width="996" height="20" rx="5"/>
    <Sparkles sill={sill}/>
    for i, spot in aiming.options key i {
      <circle class="spot" class.chosen={spot.move == aiming.aim} cx={spot.x} cy={spot.y} r="7"/>
    }
  </svg>
}

// The leaves go on top, so that no stem or bud hides the light on one.
view Plants(sill: Sill) {
  for plant in sill.plants {
    <g class="side-{plant.pot.side.name}" data-pot={plant.pot.name}>
      <Stems pieces={plant.pieces}/>
      <Flowerpot pot={plant.pot}/>
      <Bud plant={plant}/>
    </g>
  }
  for plant in sill.plants {
    <g class="side-{plant.pot.side.name}" data-leaves={plant.pot.name}>
      <Leaves pieces={plant.pieces}/>
    </g>
  }
}

// A grain of sugar on each leaf that would score now.
view Sparkles(sill: Sill) {
  canopy = sill.canopy()

  for leaf in canopy key "{leaf.column} {leaf.row}" {
    if not light.is_lit(leaf, canopy, sill.sun) { continue }
    <path
      class="sparkle"
      d="M 0 -9 Q 2 -2 9 0 Q 2 2 0 9 Q -2 2 -9 0 Q -2 -2 0 -9 Z"
      transform="translate({leaf.x()} {leaf.y() - 16})"
    />
  }
}
