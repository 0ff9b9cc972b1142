// The window is a grid of squares, each of which can hold a stem and a leaf.

import json { Json }

pub const columns = 20
pub const rows = 12

// A square's side, in the units of the drawing.
pub const cell_size = 48

// A tile that's being tried may stick out of the window, but only by its own length.
pub type Coordinate = Int where -100 <= it <= 100

// Column 0 is on the left, and row 0 is just above the pots.
pub data Cell { column: Coordinate, row: Coordinate }

Cell is Json

pub fn Cell.is_in_window(self) -> Bool { 0 <= @column < columns and 0 <= @row < rows }

// The middle of the square in the drawing, where y grows downward.
pub fn Cell.x(self) -> Int { @column * cell_size + cell_size / 2 }
pub fn Cell.y(self) -> Int { -@row * cell_size }
