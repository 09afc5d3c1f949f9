// Riding a race without a page.
import ./bike { Controls }
import ./race { Race }

// Runs the race to its end, with each bike ridden straight ahead at its own speed.
pub fn ride_out(edit race: Race, speeds: [F64]) {
  while not race.is_over() {
    race.advance(speeds.map(speed => Controls { steer: 0.0, speed }))
  }
}
