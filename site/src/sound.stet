// The wind in the player's ears, which drops away in shelter, and a few chimes.
import browser
import storage
import ./game
import ./rules/bike { meters }
import ./rules/coach { Advice }

data Speakers { context: AudioContext, wind_volume: GainNode, wind_tone: BiquadFilterNode }

// A browser allows sound only after a click or a key press, so these are made for the first race.
var speakers: Speakers? = none

live choice = storage.slot("sound", true)
pub live is_on = @choice.value

pub fn toggle() { @choice.set(not @is_on) }

fn connect() {
  if @speakers is not none or not window.supports("AudioContext") { return }
  context = AudioContext()
  hiss = AudioBufferSourceNode(context, buffer: white_noise(context), loop_value: true)
  wind_tone = BiquadFilterNode(context, type: :lowpass, frequency: 400)
  wind_volume = GainNode(context, gain: 0)
  hiss.connect(wind_tone)
  wind_tone.connect(wind_volume)
  wind_volume.connect(context.destination)
  hiss.start()
  @speakers = Speakers { context, wind_volume, wind_tone }
}

fn white_noise(context: AudioContext) -> AudioBuffer {
  samples = List.filled_by(44_100, _ => F32(Random.below(2001) - 1000) / 1000.0)
  buffer = context.create_buffer(1, samples.size, 22_050)
  buffer.copy_to_channel(Float32Array(samples), 0)
  buffer
}

// `strength` is about 1 on the front, and 0 for silence.
fn blow(strength: F64) {
  out = @speakers else return
  now = out.context.current_time
  out.wind_volume.gain.set_target_at_time(0.22 * strength, now, 0.12)
  out.wind_tone.frequency.set_target_at_time(250.0 + 650.0 * strength, now, 0.12)
}

live is_windy = @is_on and game.is_riding and not game.is_paused

task follow_wind {
  restart on @is_windy

  if not @is_windy { return blow(0.0) }
  connect()
  loop {
    air = game.ride.race.air(:you)
    blow(meters(air.felt.head) / 15.0 * (1.0 - 0.008 * F64(air.shelter)))
    await sleep(100ms)
  }
}

fn chime(pitches: [F64]) {
  if not @is_on { return }
  connect()
  context = @speakers?.context else return
  for i, pitch in pitches {
    start = context.current_time + F64(i) * 0.12
    tone = OscillatorNode(context, frequency: pitch, type: :triangle)
    volume = GainNode(context, gain: 0)
    volume.gain.set_value_at_time(0.16, start)
    volume.gain.exponential_ramp_to_value_at_time(0.001, start + 0.6)
    tone.connect(volume)
    volume.connect(context.destination)
    tone.start(start)
    tone.stop(start + 0.6)
  }
}

table tune_for(advice: Advice) -> List<F64> {
  :lead_on     => [523.3, 784.0]
  :swing_off   => [784.0, 523.3]
  :make_amends => [196.0, 185.0]
  :sprint      => [1046.5, 1046.5, 1046.5]
  else         => []
}

live tune: List<F64> = match game.phase {
  :menu | :standings(_) | :tour_moved_on(_) => []
  :countdown(_) => [440.0]
  :racing => tune_for(game.advice)
  :finished(race) => if race.fate(:you) is :caught(_, _) {
    [392.0, 330.0, 262.0]
  } else {
    [523.3, 659.3, 784.0, 1046.5]
  }
}

task play_tunes {
  restart on @tune, game.count

  if not @tune.is_empty() { chime(@tune) }
}
