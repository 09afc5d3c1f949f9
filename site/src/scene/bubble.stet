// Where a remark's bubble goes in the picture. Sizes are in pixels.
import ./camera { Area, Pixel }

// From the top of the bubble to the tip of its tail.
const bubble_height = 38.0

// All that a bubble of this width takes up, when it's for a speaker whose head is under `tip`.
pub fn bubble_area(tip: Pixel, width: F64, player: Area, player_x: F64, screen_width: F64) -> Area {
  // It never covers any of the player.
  claim not (result.right > player.left
    and result.left < player.right
    and result.bottom > player.top
    and result.top < player.bottom)

  // The bubble leans away from the player.
  lean = (tip.x - player_x).clamp(-30.0, 30.0) / 30.0 * (width / 2.0 - 20.0)
  middle = (tip.x + lean).clamp(width / 2.0, max(screen_width - width / 2.0, width))
  Area {
    left: middle - width / 2.0,
    top: tip.y - bubble_height,
    right: middle + width / 2.0,
    bottom: tip.y,
  }
}
