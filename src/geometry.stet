// Places and distances on the board.
//
// The files give millimetres to three places. The arithmetic is done in micrometres, where those
// are whole numbers and a float holds them exactly. So 0.1 mm and 0.2 mm add up to 0.3 mm, and a
// wire that's exactly on the limit of its tolerance isn't pushed over it by rounding, so long as
// each segment is under 94 metres, beyond which its square no longer fits a float exactly.

pub type Millimetres = Decimal(3)

// This is far beyond any board, and keeps every distance accurate to well under a micrometre.
const max_millimetres = 1_000_000_000

pub type Coordinate = Millimetres where -max_millimetres <= it <= max_millimetres
pub type Extent = Millimetres where 0 <= it <= max_millimetres

pub type Micrometres = F64

pub fn micrometres(length: Millimetres) -> Micrometres { F64(length.units) }

pub data Position { x: Micrometres, y: Micrometres }

pub Position is vector

pub fn distance(from: Position, to: Position) -> Micrometres {
  step = to - from
  (step.x * step.x + step.y * step.y).sqrt()
}

expect micrometres(0.1) + micrometres(0.2) == micrometres(0.3)
expect distance(Position { x: -1, y: 2 }, Position { x: 2, y: -2 }) == 5

test "a diagonal of a whole length is exact" (scale: u16, x: i32, y: i32) {
  from = Position { x: F64(x), y: F64(y) }
  to = from + Position { x: 119, y: -120 } * F64(scale)
  expect distance(from, to) == 169 * F64(scale)
  expect distance(to, from) == 169 * F64(scale)
}
