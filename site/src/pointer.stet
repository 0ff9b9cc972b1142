// What pointing in the window does to the tile that you're holding.

pub type Pointer = mouse | pen | finger
pub type Gesture = move | click
pub type Response = aim | grow | nothing

pub table response(pointer: Pointer, gesture: Gesture) -> Response {
  :mouse or :pen  | :move  => :aim
  :mouse          | :click => :grow
  :finger         | :move  => :nothing
  :pen or :finger | :click => :aim
}
