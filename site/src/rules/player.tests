import ./fixtures { race_with }
import ./ledger { Ledger }

// Whether the player counts as in line, this far behind Anouk and to the right of her. The wind
// puts her shelter about 0.6 m to her left.
fn is_followed(behind: F64, right: F64, pedaling: Pedaling) -> Bool {
  places = [(50.0 - behind, right), (50.0, 0.0), (30.0, 0.0), (25.0, 0.0), (20.0, 0.0)]
  is_in_line(race_with(places, Ledger()), [:anouk], Input { pedaling })
}

test is_followed {
  2.1, -0.6, :steady  => true
  2.1, -0.6, :pushing => true
  2.1, -0.6, :easing  => false
  2.1, 1.1, :steady   => true
  2.1, 1.3, :steady   => false
  2.1, -2.5, :steady  => false
  4.5, -0.6, :steady  => true
  4.7, -0.6, :steady  => false
  1.1, -0.6, :steady  => false
  -2.1, 3.0, :steady  => true
}
