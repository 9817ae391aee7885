// Prints a geometry or a plan as the commands that would enter it again.
import ./geometry { AgreedTime, Geometry, Hundredths }
import ./names { Name }
import ./plan { Plan }

pub fn of_geometry(layout: Geometry) -> List<Text> {
  paths = layout.movements.map((name, movement) => {
    speeds = "{number(movement.clearing_speed)} {number(movement.entering_speed)}"
    "path {name} {movement.kind.name} {speeds} {number(movement.length)}"
  })

  crossings = layout.crossings.map(crossing => {
    points = [crossing.first, crossing.second].map(at => "{at.movement} {number(at.distance)}")
    "cross {points.join(" ")}"
  })

  agreed = layout.agreed.map((pair, seconds) => of_agreed_time(pair, seconds))
  paths + crossings + agreed
}

pub fn of_agreed_time(pair: (Name, Name), seconds: AgreedTime) -> Text {
  "agree {pair.0} {pair.1} {seconds}"
}

// The mark is a comment, so that these lines can be pasted back.
pub fn removed(before: Geometry, after: Geometry) -> List<Text> {
  left = Set.of(of_geometry(after))
  of_geometry(before).filter(line => not left.has(line)).map(line => "{line} # removed")
}

pub fn of_plan(entered: Plan) -> List<Text> {
  stages = entered.stages.map(stage => {
    flows = stage.flows.map(flow => {
      if flow.demand == 0 { "{flow.movement}" } else { "{flow.movement}={flow.demand}" }
    })

    "stage {stage.name} {flows.join(" ")}"
  })

  var commands = ["cycle {entered.cycle}"] + stages
  if not entered.stretched.is_empty() { commands.push("stretch {entered.stretched.join(" ")}") }
  commands
}

fn number(value: Hundredths) -> Text { value.text().without_trailing_zeros() }
