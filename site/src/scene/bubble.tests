// On a phone, with the player 40 pixels wide and 80 tall, and their middle at `player_x`.
fn placed(x: F64, y: F64, width: F64, player_x: F64) -> Area {
  player = Area { left: player_x - 20.0, top: 300.0, right: player_x + 20.0, bottom: 380.0 }
  bubble_area(Pixel { x, y, scale: 50.0 }, width, player, player_x, 390.0)
}

fn corner_of(x: F64, y: F64, width: F64, player_x: F64) -> (Int, Int) {
  area = placed(x, y, width, player_x)
  (area.left.to_int_clamped(), area.top.to_int_clamped())
}

// It stays over a speaker who's clear, goes to the speaker's side of the player, or to the side
// that has room, and otherwise goes above.
test corner_of {
  200.0, 450.0, 100.0, 200.0 => (150, 412)
  205.0, 350.0, 100.0, 200.0 => (220, 312)
  195.0, 350.0, 100.0, 200.0 => (80, 312)
  95.0, 350.0, 100.0, 100.0  => (120, 312)
  305.0, 350.0, 100.0, 300.0 => (180, 312)
  200.0, 350.0, 190.0, 200.0 => (105, 262)
}

type Column = Int where 0 <= it <= 390
type Row = Int where 280 <= it <= 440
type Width = Int where 60 <= it <= 200

test "a bubble keeps its size, and stays on the screen" (
  x: Column,
  y: Row,
  width: Width,
  player_x: Column,
) {
  area = placed(F64(x), F64(y), F64(width), F64(player_x))
  expect (area.right - area.left).is_near(F64(width), 1e-9) and area.bottom - area.top == 38.0
  expect area.left >= 0.0 and area.right <= 390.0
}
