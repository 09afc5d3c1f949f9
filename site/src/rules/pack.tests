test "the pack settles at the speed that 415 watts holds" {
  var pack = Pack { along: 0.0, speed: 10.0 }
  for _ in 0..1500 { pack = chased(pack, Wind { head: 0.0, cross: 0.0 }) }
  expect ((3.0 + 0.135 * pack.speed * pack.speed) * pack.speed).is_near(415.0, 0.1)
}
