// Which sort of pointer is in use, and what it does in the window to the move that you're aiming.

pub type Pointer = mouse | pen | finger

// Only a pointer event can be asked this. A click or a mousedown doesn't always say what made it,
// so ask the pointerdown that comes before it.
pub fn of(event: PointerEvent) -> Pointer {
  if event.touch { :finger } else if event.pen { :pen } else { :mouse }
}

pub type Gesture = move | click

// To commit is to grow the tile, or to make the cut.
pub type Response = aim | commit | nothing

pub table response(pointer: Pointer, gesture: Gesture) -> Response {
  :mouse          | :move  => :aim
  :mouse          | :click => :commit
  :pen or :finger | :move  => :nothing
  :pen or :finger | :click => :aim
}

// A move is made where you aimed it. So a pointer that has to cross the window to press Grow or Cut
// can't aim as it moves, and one that commits by a click has to have shown a preview as it moved.
claim every pointer: Pointer {
  (response(pointer, :move) == :aim) == (response(pointer, :click) == :commit)
}

// Moving never commits, and a click is never ignored.
claim every pointer: Pointer {
  response(pointer, :move) != :commit and response(pointer, :click) != :nothing
}
