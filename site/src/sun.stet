import json { Json }

pub type Slant = Int where -2 <= it <= 2

// The sun's five positions, from left to right. Followed back toward the sun, a ray goes `slant`
// half squares to the right for each row that it climbs.
pub table Sun | slant: Slant | label: Str {
  dawn        | -2           | "Dawn"
  morning     | -1           | "Morning"
  noon        | 0            | "Noon"
  afternoon   | 1            | "Afternoon"
  evening     | 2            | "Evening"
}

Sun is Json

pub fn Sun.next(self) -> Sun { Sun.all[(Int(self) + 1) % Sun.all.size] }

expect Sun.all.map(sun => sun.next()) == [:morning, :noon, :afternoon, :evening, :dawn]
