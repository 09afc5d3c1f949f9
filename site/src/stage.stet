// The canvas, which fills the window, and the loop that keeps it painted.
import browser
import ./game
import ./scene/brush { Brush }
import ./scene/camera { Camera, Framing }
import ./scene/cast { along_now }
import ./scene/scene { draw_figures, draw_ground }

const chase = Framing { distance: 19.0, altitude: 7.6, horizon: 0.15, subject_y: 0.64 }

// Makes the canvas this many CSS pixels in size, and as sharp as the screen within reason.
fn fit(canvas: HTMLCanvasElement, pen: CanvasRenderingContext2D, width: F64, height: F64) {
  sharpness = min(window.device_pixel_ratio, 2.0)
  (columns, rows) = ((width * sharpness).to_int_clamped(), (height * sharpness).to_int_clamped())
  if canvas.width != columns { canvas.width = columns }
  if canvas.height != rows { canvas.height = rows }
  pen.set_transform(sharpness, 0, 0, sharpness, 0, 0)
}

fn animate(canvas: HTMLCanvasElement) {
  pen = canvas.get_context("2d") else return
  var last_frame = await Window.next_frame()
  loop {
    now = await Window.next_frame()
    game.pass_time((now - last_frame) / 1000.0)
    last_frame = now
    (width, height) = Window.size()
    fit(canvas, pen, F64(width), F64(height))
    race = game.ride.race
    along = along_now(race, :you, game.spare_seconds)
    camera = Camera.on(
      race.road.point_at(along, 0.0),
      race.road.heading_at(along),
      chase,
      F64(width),
      F64(height),
    )
    draw_ground(Brush { pen, camera }, race, along)
    draw_figures(Brush { pen, camera }, race, along, game.spare_seconds)
  }
}

pub view Stage() {
  <canvas
    id="stage"
    role="img"
    aria-label="The breakaway"
    on.mount={await animate(element)}
  ></canvas>
}
