// Chooses where the camera is, and glides it from one shot to the next.
import ../rules/line { lead_over }
import ../rules/race { Race }
import ../rules/riders { Rider }
import ../rules/vector { mix }
import ./camera { Camera, Framing }
import ./cast { along_now, position_now }

// A clearing is the strip down the middle of the picture that the panels leave free, in pixels.
pub type Shot = portrait | chase | chase_in(clearing: F64) | photo_finish

// From this width, style.css puts the panels at the side.
const wide_screen = 900.0

// In meters from the pedals, this takes in a rider who's leaning, swerving or seen from the side.
const rider_radius = 1.0

const from_behind = Framing { distance: 15.5, altitude: 7.4, horizon: 0.14, subject_y: 0.62 }

// At the back of the group, a player in either gutter and their ring are close to the camera. They
// then spread as far as this many meters do in the middle of the group.
const widest_spread = 14.8

// The portrait and the photo finish keep the riders clear of the panel that's beside or below them.
fn framing(shot: Shot, width: F64) -> Framing {
  is_wide = width >= wide_screen
  match shot {
    :chase => from_behind
    :chase_in(clearing) => Framing { ..from_behind, room: clearing / width, span: widest_spread }
    :portrait if is_wide => Framing {
      swing: -0.38,
      distance: 13.0,
      altitude: 3.7,
      horizon: 0.3,
      subject_x: 0.7,
      subject_y: 0.7,
    }
    :portrait => Framing {
      swing: -0.45,
      distance: 14.0,
      altitude: 2.6,
      horizon: 0.1,
      subject_y: 0.24,
    }
    :photo_finish if is_wide => {
      // finish.css makes the results 528 pixels wide, and sets them in by 3%.
      room = 0.97 - 528.0 / width
      Framing {
        swing: -2.6,
        distance: 12.0,
        altitude: 4.2,
        horizon: 0.26,
        subject_x: min(0.32, 0.6 * room),
        subject_y: 0.68,
        room,
      }
    }

    // The results leave the top fifth. The camera is over the road, so the crowd hides nobody.
    :photo_finish => Framing {
      swing: -0.25,
      distance: 14.0,
      altitude: 4.2,
      horizon: 0.035,
      subject_y: 0.165,
    }
  }
}

pub type Director {
  framing: Framing? = none,
  // How many meters ahead of the player the camera is looking.
  pub readonly offset: F64 = 0.0,
}

pub fn Director.new() -> Director { Director {} }

pub fn Director.follow(edit self, race: Race, shot: Shot, width: F64, seconds: F64) {
  @move_toward(race, shot, width, 1.0 - (-2.2 * seconds).exp())
}

pub fn Director.cut_to(edit self, race: Race, shot: Shot, width: F64) {
  @move_toward(race, shot, width, 1.0)
}

fn Director.move_toward(edit self, race: Race, shot: Shot, width: F64, share: F64) {
  wanted = framing(shot, width)
  @framing = (@framing else wanted).toward(wanted, share)
  @offset = mix(@offset, if shot == :photo_finish { 0.0 } else { group_offset(race) }, share)
}

// The middle of the group, as far as the player can stay in the picture.
fn group_offset(race: Race) -> F64 {
  leads = Rider.all.map(rider => lead_over(race, rider, :you).clamp(-9.0, 9.0))
  (leads.sum() / F64(leads.size)).clamp(-4.5, 3.5)
}

pub fn Director.camera(self, race: Race, along: F64, width: F64, height: F64) -> Camera {
  chosen = @framing else framing(:chase, width)
  Camera.on(race.road.point_at(along, 0.0), race.road.heading_at(along), chosen, width, height)
}

// The camera for a frame. At the back of the group, the road looks wider than a phone can show.
pub fn Director.on_player(self, race: Race, extra: F64, width: F64, height: F64) -> Camera {
  @camera(race, along_now(race, :you, extra) + @offset, width, height)
    .keeping_in_view(position_now(race, :you, extra), rider_radius)
}

pub fn facing_pack(race: Race, along: F64, width: F64, height: F64) -> Camera {
  head_on = Framing { swing: 2.95, distance: 16.0, altitude: 2.9, horizon: 0.24, subject_y: 0.74 }
  Camera.on(race.road.point_at(along, 0.0), race.road.heading_at(along), head_on, width, height)
}
