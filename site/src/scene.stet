// Draws the window, and all that stands in it.
import ./aiming
import ./debris
import ./flower { Flower }
import ./foliage { Bud, Leaves, Stems }
import ./marks
import ./outcome
import ./outlines { view_height, view_left, view_top, view_width }
import ./plant { Pot }
import ./pointer { Gesture, Pointer }
import ./pottery { Fall, Flowerpot, Shards }
import ./session
import ./sill { Sill }
import ./sky

const glide_ms = 700.0

// The slant of the drawn sun, which glides to each new position and swings the shadows with it.
var slant = F64(session.board.sun.slant)

task glide {
  restart on aiming.shown.sill.sun

  (from, to) = (@slant, F64(aiming.shown.sill.sun.slant))
  if from != to and not Window.matches_media("(prefers-reduced-motion: reduce)") {
    start = await Window.next_frame()
    loop {
      done = (await Window.next_frame() - start) / glide_ms
      if done >= 1.0 { break }
      @slant = from + (to - from) * done * done * (3.0 - 2.0 * done)
    }
  }

  @slant = to
}

fn aim_with(event: PointerEvent) {
  scale = F64(view_width) / event.width
  aiming.point_at(F64(view_left) + event.x * scale, F64(view_top) + event.y * scale)
}

fn respond(used: Pointer, gesture: Gesture, event: PointerEvent) {
  match pointer.response(used, gesture) {
    :aim => aim_with(event)
    :commit => aiming.commit()
    :nothing => {}
  }
}

// The pointer is one way to aim. The buttons and the keys do all that it does.
pub view Scene() {
  var last_pressed = Pointer.mouse

  <div
    role="presentation"
    class.aiming={aiming.aim is not none}
    class.cutting={aiming.is_cutting}
    on.pointerdown={@last_pressed = pointer.of(event)}
    on.pointermove={respond(pointer.of(event), :move, event)}
    on.click={respond(@last_pressed, :click, event)}
  >
    <svg
      class="scene"
      viewBox="{view_left} {view_top} {view_width} {view_height}"
      role="img"
      aria-label="The windowsill"
    >
      <rect class="frame" x="-13" y="-669" width="986" height="772" rx="8"/>
      <Pane sill={aiming.shown.sill}/>
      <rect class="frame" x="-18" y="96" width="996" height="20" rx="5"/>
      <Foreground/>
    </svg>
  </div>
}

// Everything is painted in sunlit colors, and then again in blues, clipped to the shadows. So what
// looks lit depends on the shadows' outline alone.
view Pane(sill: Sill) {
  lag = @slant - F64(sill.sun.slant)

  <clipPath id="pane"><path d={outlines.pane}/></clipPath>
  <clipPath id="shadows"><path d={outlines.shadows(sill.shadows(), lag)}/></clipPath>
  <g clip-path="url(#pane)">
    <g class="in-sun">
      <sky.Backdrop/>
      <sky.Rays slant={@slant}/>
      <sky.SunTrack slant={@slant} next={session.board.sun.next()}/>
      <Plants sill={sill}/>
    </g>
    <g class="in-shade" clip-path="url(#shadows)">
      <sky.Backdrop/>
      <marks.TrialShadows pieces={aiming.shown.added} sun={sill.sun} lag={lag}/>
      <Plants sill={sill}/>
    </g>
  </g>
  <path class="pane-edge" d={outlines.pane}/>
}

// The things that no shadow falls on.
view Foreground() {
  lit = aiming.shown.sill.lit_leaves()

  <marks.Sparkles leaves={lit}/>
  if session.stage == :sun_step { <marks.Gains leaves={lit}/> }
  for plant in aiming.shown.toppling { <marks.Doom plant={plant}/> }
  if aiming.is_cutting { <marks.TrialCut pieces={aiming.shown.cuttings}/> }
  <marks.Losses leaves={aiming.shown.darkened}/>
  <marks.Spots/>
  if aiming.is_peeking { <marks.PeekLabel sun={aiming.shown.sill.sun}/> }
  for plant in outcome.flowers(session.board) { <Flower plant={plant}/> }
  for fall in debris.falls key fall.plant.pot { <Fall plant={fall.plant} sun={fall.sun}/> }
  for dropped in debris.cuttings { <marks.Dropping pieces={dropped.pieces}/> }
}

// The leaves go on top, so that no stem or bud hides the light on one. They also keep still
// while their stems tremble, so that none strays into the light.
view Plants(sill: Sill) {
  <marks.PickedOut/>
  <marks.LastMove/>
  <marks.Halo pieces={aiming.shown.added}/>
  for pot in Pot.all {
    if not session.board.has(pot) {
      <Shards pot={pot} is_fresh={debris.falls.any(fall => fall.plant.pot == pot)}/>
    }
  }
  for plant in sill.plants {
    <g class="side-{plant.pot.side.name}" data-pot={plant.pot.name}>
      pull = aiming.strain_in_window(plant)
      <g class={pull.danger().name}>
        <Stems pieces={plant.pieces} starved={aiming.starved}/>
        <Bud plant={plant}/>
      </g>
      <Flowerpot pot={plant.pot} pull={pull}/>
    </g>
  }
  for plant in sill.plants {
    <g class="side-{plant.pot.side.name}" data-leaves={plant.pot.name}>
      <Leaves pieces={plant.pieces} starved={aiming.starved}/>
    </g>
  }
}
