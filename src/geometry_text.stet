// Prints a geometry as the commands that would enter it again.
import ./geometry { AgreedTime, Geometry, Hundredths }
import ./names { Name }

pub fn commands(layout: Geometry) -> List<Text> {
  paths = layout.movements.map((name, movement) => {
    speeds = "{number(movement.clearing_speed)} {number(movement.entering_speed)}"
    "path {name} {movement.kind.name} {speeds} {number(movement.length)}"
  })

  crossings = layout.crossings.map(crossing => {
    points = [crossing.first, crossing.second].map(at => "{at.movement} {number(at.distance)}")
    "cross {points.join(" ")}"
  })

  agreed = layout.agreed.map((pair, seconds) => agree_command(pair, seconds))
  paths + crossings + agreed
}

pub fn agree_command(pair: (Name, Name), seconds: AgreedTime) -> Text {
  "agree {pair.0} {pair.1} {seconds}"
}

// The mark is a comment, so that these lines can be pasted back.
pub fn removed(before: Geometry, after: Geometry) -> List<Text> {
  left = Set.of(commands(after))
  commands(before).filter(line => not left.has(line)).map(line => "{line} # removed")
}

fn number(value: Hundredths) -> Text { value.text().without_trailing_zeros() }
