// What an approval remembers of a plan's times. It's taken from the finished lights and clearance
// times, so it notices a change to any of the code or constants behind them.
import bytes
import sha256
import ./chart { Row }
import ./clearance { Clearances }
import ./geometry { Geometry }
import ./plan { Plan }

// It's a hash, since a chart has up to 38,400 lights, and each edit saves its whole junction.
pub type Fingerprint = [u8; 32]

// Fails if the plan has no timing.
pub fn of_plan(layout: Geometry, entered: Plan) -> Fingerprint {
  of_times(chart.of_cycle(layout, entered).rows, clearance.derive(layout))
}

// The order of the rows and pairs doesn't count, and nor do the symbols that a chart is printed in.
// Changing what's encoded here, or a light's name, withdraws every saved approval.
pub fn of_times(rows: [Row], clearances: Clearances) -> Fingerprint {
  var lights = rows.map(row => (row.movement, row.lights.map(light => light.name).join(" ")))
  var seconds = clearances.map((pair, needed) => (pair, needed))
  lights.sort()
  seconds.sort()
  sha256.sha256(bytes.encode((lights, seconds)))
}
