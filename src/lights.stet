// The order of a signal's lights, and their fixed times in seconds. Changing a time here takes
// approval from each plan whose lights or clearance times it alters.
import ./geometry { Movement }
import ./greens { Track }

pub table Light  | symbol: Str | meaning: Str {
  red            | "."         | "red"
  red_amber      | "+"         | "red and amber"
  green          | "#"         | "green"
  flashing_green | "*"         | "flashing green"
  amber          | "/"         | "amber"
}

// A movement that sits out one stage has this long to show its amber, some red, and its red and
// amber. So it has to be longer than the first and last of those together.
pub const min_green = 8

const flashing_time = 4  // These are the last seconds of a green, and count as part of it.
const red_amber_time = 2

// How long a signal warns of red once its green has ended. A tram needs longer to brake than a car.
pub fn amber_time(movement: Movement) -> Int {
  speed = movement.entering_speed
  match movement.kind {
    :vehicle => if speed <= 50 { 3 } else if speed <= 60 { 4 } else { 5 }
    :tram => if speed <= 30 { 3 } else if speed <= 50 { 5 } else { 7 }
    :pedestrian => 0
  }
}

pub spec fn lets_go(light: Light) -> Bool { light is :green | :flashing_green }

// Returns what a movement's signal shows in one second of a timeline.
pub fn light_at(track: Track, movement: Movement, second: Int) -> Light {
  claim lets_go(result) == track.is_green(second)

  if track.is_green(second) {
    ends_soon = any ahead in 1..=flashing_time { not track.is_green(second + ahead) }
    return if ends_soon and movement.kind is not :tram { :flashing_green } else { :green }
  }

  just_ended = any ago in 1..=amber_time(movement) { track.is_green(second - ago) }
  if just_ended { return :amber }

  starts_soon = any ahead in 1..=red_amber_time { track.is_green(second + ahead) }
  if starts_soon and movement.kind is :vehicle { :red_amber } else { :red }
}
