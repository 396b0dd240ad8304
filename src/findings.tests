// What the team is told about clocks and networks whose true behavior is known.
import server/scenarios
import ./site { Conditions, with_site }

with scenarios

const trio: List<Text> = ["ann", "bob", "cy"]
const cy = 2

// Plays 60 rounds, in which only cy's conditions change, and returns the report.
fn report_when_cy_alternates(even: Conditions, odd: Conditions) -> List<Text> {
  var lines = List<Text>()
  with_site(trio, site => {
    for round in 0..60 {
      site.play_round(station => if station != cy {
        Conditions {}
      } else if round % 2 == 0 {
        even
      } else {
        odd
      })
    }

    lines = site.report()
  })

  lines
}

test "a perfect clock isn't named because its way to the relay varies" {
  lines = report_when_cy_alternates(Conditions {}, Conditions { to_relay: 4ms })
  expect lines[1].starts_with("clock cy 2.82e-3 samples=58 present")
  expect lines[0] == "verdict none"
}
