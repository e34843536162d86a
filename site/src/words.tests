import ./rules/helpers { oblong, route_through }
import ./rules/plan { Plan }

// The take-up, B–C, gains on one side almost what it loses on the other.
fn jog(east: Int, south: Int) -> Plan {
  corners = [(1000, 1000), (4000, 1050), (4000, 3000), (east, 3000), (east, south), (1000, 5000)]
  Plan { ..oblong(), route: route_through(corners, take_up: 1) }
}

test "a long slide is reported, though it takes up next to nothing" {
  expect take_up(Survey(jog(7930, 5350)))
    == "Straight B–C slides 202.1 mm to lose 0.0 mm, and the last link closes the loop."
}
