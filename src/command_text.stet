// Prints a geometry or a plan as the commands that would enter it again.
import ./geometry { AgreedTime, Geometry, Hundredths }
import ./names { Name }
import ./plan { Plan }

pub fn of_geometry(layout: Geometry) -> List<Text> {
  paths = layout.movements.map((name, movement) => {
    speeds = "{number(movement.clearing_speed)} {number(movement.entering_speed)}"
    "path {name} {movement.kind.name} {speeds} {number(movement.length)}"
  })

  crossings = layout.crossings.map(crossing => {
    points = [crossing.first, crossing.second].map(at => "{at.movement} {number(at.distance)}")
    "cross {points.join(" ")}"
  })

  agreed = layout.agreed.map((pair, seconds) => of_agreed_time(pair, seconds))
  paths + crossings + agreed
}

pub fn of_agreed_time(pair: (Name, Name), seconds: AgreedTime) -> Text {
  "agree {pair.0} {pair.1} {seconds}"
}

// Returns the lines that `unpath` or `uncross` took out of `show`, marked by a comment so that they
// can be pasted back. No other edit takes out a line that it doesn't name.
pub fn removed_by(change: geometry.Edit, before: Geometry, after: Geometry) -> List<Text> {
  if change is not :remove_path(_) | :uncross(_, _) { return [] }

  left = Set.of(of_geometry(after))
  of_geometry(before).filter(line => not left.has(line)).map(line => "{line} # removed")
}

pub fn of_plan(entered: Plan) -> List<Text> {
  stages = entered.stages.map(stage => {
    flows = stage.flows.map(flow => {
      if flow.demand == 0 { "{flow.movement}" } else { "{flow.movement}={flow.demand}" }
    })

    "stage {stage.name} {flows.join(" ")}"
  })

  var commands = ["cycle {entered.cycle}"] + stages
  if not entered.stretched.is_empty() { commands.push("stretch {entered.stretched.join(" ")}") }
  commands
}

fn number(value: Hundredths) -> Text { value.text().without_trailing_zeros() }
