// The fixed times of a signal's sequence, in seconds.
import ./geometry { Movement }

pub const min_green = 8

// How long a signal warns of red once its green has ended. A tram needs longer to brake than a car.
pub fn amber_time(movement: Movement) -> Int {
  speed = movement.entering_speed
  match movement.kind {
    :vehicle => if speed <= 50 { 3 } else if speed <= 60 { 4 } else { 5 }
    :tram => if speed <= 30 { 3 } else if speed <= 50 { 5 } else { 7 }
    :pedestrian => 0
  }
}
