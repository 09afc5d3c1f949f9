// What the player is holding down.
import ./rules/player { Input, Pedaling }

pub type Control = left | right | push | ease | sprint

// Keyed by what's doing the holding, so that two keys for one control are let go separately.
var held = Map<Text, Control>()

pub live input = Input { steer: amount(:right) - amount(:left), pedaling: pedaling() }

pub fn is_held(control: Control) -> Bool { @held.any((_, it) => it == control) }

fn amount(control: Control) -> F64 {
  if is_held(control) { 1.0 } else { 0.0 }
}

fn pedaling() -> Pedaling {
  if is_held(:ease) { return :easing }
  if is_held(:sprint) { return :sprinting }
  if is_held(:push) { :pushing } else { :steady }
}

// The letters go by where they are on the keyboard, and not by what's printed on them.
pub table control_for(code: Str) -> Control? {
  "ArrowLeft" or "KeyA"  => :left
  "ArrowRight" or "KeyD" => :right
  "ArrowUp" or "KeyW"    => :push
  "ArrowDown" or "KeyS"  => :ease
  "Space"                => :sprint
  else                   => none
}

// A keyboard repeats a key that's held, and the browser would press a button, close a dialog or
// scroll for each repeat, even on a screen that came up after the key went down.
pub fn mute_repeat(event: KeyEvent) {
  if not event.repeat or event.ctrl or event.meta or event.alt { return }
  is_for_riding = control_for(event.code) is not none and not event.in_text_field
  if is_for_riding or event.key is "Enter" | "Escape" { event.prevent_default() }
}

pub fn hold(holder: Str, control: Control) { @held[holder] = control }
pub fn release(holder: Str) { _ = @held.swap_remove(holder) }
pub fn release_all() { @held = Map() }
