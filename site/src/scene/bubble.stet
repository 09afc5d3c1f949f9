// Where a remark's bubble goes in the picture. Sizes are in pixels.
import ./camera { Area, Pixel }

// From the top of the bubble to the tip of its tail.
const bubble_height = 38.0

// All that a bubble of this width takes up, when it's for a speaker whose head is under `tip`.
pub fn bubble_area(tip: Pixel, width: F64, player: Area, player_x: F64, screen_width: F64) -> Area {
  // It never covers any of the player.
  claim not (result.right > player.left
    and result.left < player.right
    and result.bottom > player.top
    and result.top < player.bottom)

  // The bubble leans away from the player.
  lean = (tip.x - player_x).clamp(-30.0, 30.0) / 30.0 * (width / 2.0 - 20.0)
  middle = (tip.x + lean).clamp(width / 2.0, max(screen_width - width / 2.0, width))
  usual = Area {
    left: middle - width / 2.0,
    top: tip.y - bubble_height,
    right: middle + width / 2.0,
    bottom: tip.y,
  }

  if not usual.overlaps(player) { return usual }

  // If that isn't enough, it steps aside. With no room on either side, it goes over their head.
  to_left = Area { ..usual, left: player.left - width, right: player.left }
  to_right = Area { ..usual, left: player.right, right: player.right + width }
  (fits_left, fits_right) = (to_left.left >= 0.0, to_right.right <= screen_width)
  if fits_left and (tip.x < player_x or not fits_right) { return to_left }
  if fits_right {
    to_right
  } else {
    Area { ..usual, top: player.top - bubble_height, bottom: player.top }
  }
}
