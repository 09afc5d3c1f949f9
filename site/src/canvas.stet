// The canvases, and the loops that keep them painted.
import browser
import page
import ./game
import ./scene/air { draw_sweet_spot, draw_wakes, draw_wind }
import ./scene/brush { Brush }
import ./scene/cast { along_now, pack_along_now }
import ./scene/director { Director, Shot, facing_pack }
import ./scene/labels { draw_player_marker, draw_remark }
import ./scene/scene { draw_figures, draw_ground }

fn shot_now() -> Shot {
  match game.phase {
    :menu => :portrait
    :countdown(_) | :racing => if clearing_width() is some(width) {
      :chase_in(width)
    } else {
      :chase
    }
    else => :photo_finish
  }
}

// On a touch screen that's held sideways, the race has to fit between the panels. `Hud` has an
// empty element there to measure, which hud.css hides on any other screen.
fn clearing_width() -> F64? {
  clearing = try page.rect(".clearing")
  if clearing.width > 0.0 { clearing.width } else { none }
}

// Makes the canvas this many CSS pixels in size, and as sharp as the screen within reason.
fn fit(canvas: HTMLCanvasElement, pen: CanvasRenderingContext2D, width: F64, height: F64) {
  sharpness = min(window.device_pixel_ratio, 2.0)
  (columns, rows) = ((width * sharpness).to_int_clamped(), (height * sharpness).to_int_clamped())
  if canvas.width != columns { canvas.width = columns }
  if canvas.height != rows { canvas.height = rows }
  pen.set_transform(sharpness, 0, 0, sharpness, 0, 0)
}

fn animate(canvas: HTMLCanvasElement) {
  pen = canvas.get_context("2d") else return
  var director = Director(), last_frame = await Window.next_frame(), last_try = 1
  var last_shot = shot_now()
  loop {
    now = await Window.next_frame()
    seconds = (now - last_frame) / 1000.0
    last_frame = now
    game.pass_time(seconds)

    (width, height) = Window.size()
    shot = shot_now()

    // Gliding round from the photo finish would take most of the countdown. And when a screen is
    // turned in mid-race, its panels don't wait for the camera.
    is_turned = game.phase is :racing and shot != last_shot
    if game.tries.number > last_try or is_turned {
      director.cut_to(game.ride.race, shot, F64(width))
    }

    last_try = game.tries.number
    last_shot = shot
    director.follow(game.ride.race, shot, F64(width), seconds)
    fit(canvas, pen, F64(width), F64(height))
    paint(pen, director, F64(width), F64(height))
  }
}

fn paint(pen: CanvasRenderingContext2D, director: Director, width: F64, height: F64) {
  (race, extra) = (game.ride.race, game.spare_seconds)
  along = along_now(race, :you, extra) + director.offset
  brush = Brush { pen, camera: director.on_player(race, extra, width, height) }
  draw_ground(brush, race, along)
  if game.is_riding { draw_wakes(brush, race, extra) }
  draw_figures(brush, race, along, extra)

  // The ring goes over the riders, since in a headwind they would hide it.
  if game.is_riding and game.ride.wheel_for_player() is some(wheel) {
    draw_sweet_spot(brush, race, wheel, extra)
  }

  if not game.is_frozen { draw_wind(brush, race, extra) }
  draw_player_marker(brush, race, extra)
  if game.is_riding { draw_remark(brush, race, extra) }
}

pub view RaceCanvas() {
  <canvas
    id="race"
    role="img"
    aria-label="The breakaway"
    on.mount={await animate(element)}
  ></canvas>
}

// Below this width, hud.css has no room for the picture of the pack.
const pack_camera_screen = 640

fn watch_pack(canvas: HTMLCanvasElement) {
  pen = canvas.get_context("2d") else return
  (width, height) = (272.0, 153.0)
  loop {
    _ = await Window.next_frame()
    if Window.size().0 < pack_camera_screen { continue }
    (race, extra) = (game.ride.race, game.spare_seconds)
    along = pack_along_now(race, extra) - 3.0
    brush = Brush { pen, camera: facing_pack(race, along, width, height) }
    fit(canvas, pen, width, height)
    draw_ground(brush, race, along)
    draw_figures(brush, race, along, extra)
  }
}

// A second camera, on a motorbike ahead of the pack.
pub view PackCamera() {
  <canvas
    id="pack"
    role="img"
    aria-label="The pack, chasing"
    on.mount={await watch_pack(element)}
  ></canvas>
}
