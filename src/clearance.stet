// Derives clearance times from a geometry. A clearance time runs from the end of one movement's
// green to the start of the green of a movement that crosses it.
import ./geometry { Geometry, Metres, Movement, Point }
import ./lights { amber_time }
import ./names { Name }

// The seconds that each (clearing, entering) pair needs. Two movements conflict if they're listed,
// even with 0 seconds.
pub type Clearances = Map<(Name, Name), Size>

pub fn derive(layout: Geometry) -> Clearances {
  // Every crossing point is respected, whichever of its movements goes first.
  claim every crossing in layout.crossings {
    protects(result, layout, crossing.first, crossing.second)
      and protects(result, layout, crossing.second, crossing.first)
  }

  // So is every agreed time.
  claim if geometry.agreed_pairs_cross(layout) {
    every pair, agreed in layout.agreed { result.get(pair) is some(seconds) and seconds >= agreed }
  }

  // Only paths that cross are in conflict, and their time is no longer than one of their points
  // needs, unless it was agreed.
  claim every pair, seconds in result {
    any crossing in layout.crossings {
      calls_for(layout, crossing.first, crossing.second, pair, seconds)
        or calls_for(layout, crossing.second, crossing.first, pair, seconds)
    }
  }

  claim is_mutual(result)

  var clearances: Clearances = Map()
  for at, crossing in layout.crossings {
    invariant every done in layout.crossings[..at] {
      protects(clearances, layout, done.first, done.second)
        and protects(clearances, layout, done.second, done.first)
    }

    protect(edit clearances, layout, crossing.first, crossing.second)
    protect(edit clearances, layout, crossing.second, crossing.first)
  }

  clearances
}

// Where two paths cross more than once, the point that needs the longest decides.
fn protect(edit clearances: Clearances, layout: Geometry, clearing: Point, entering: Point) {
  claim protects(clearances, layout, clearing, entering)
  claim every key: (Name, Name) {
    if (old clearances).get(key) is some(was) { clearances.get(key) is some(now) and now >= was }
  }

  claim every key, now in clearances {
    (old clearances).get(key) == now or calls_for(layout, clearing, entering, key, now)
  }

  var seconds = time_at_point(
    layout.movements[clearing.movement],
    clearing.distance,
    layout.movements[entering.movement],
    entering.distance,
  )
  pair = (clearing.movement, entering.movement)

  // An agreed time can't make the traffic clear any sooner, so it never shortens a time.
  if layout.agreed.get(pair) is some(agreed) { seconds = max(seconds, agreed) }
  if clearances.get(pair) is some(earlier) and earlier >= seconds { return }
  clearances[pair] = seconds
}

// The amber time, plus the time to clear the point, less the time for the other to reach it.
fn time_at_point(clearing: Movement, from: Metres, entering: Movement, to: Metres) -> Size {
  // It rounds up, and only to the next whole second.
  claim is_clear_after(result, clearing, from, entering, to)
  claim result == amber_time(clearing)
    or not is_clear_after(result - 1, clearing, from, entering, to)

  // However far the other has to come, it doesn't get green during this one's amber.
  claim result >= amber_time(clearing)

  // Both travel times are kept as exact fractions, so that only their difference is rounded. A
  // metre takes 18/5 of a second at 1 km/h.
  clearing_speed = clearing.clearing_speed.units
  entering_speed = entering.entering_speed.units
  lead = centimetres_to_clear(clearing, from) * entering_speed
    - centimetres_to_reach(entering, to) * clearing_speed
  amber_time(clearing) + (18 * max(lead, 0)).ceil_div(5 * clearing_speed * entering_speed)
}

// A vehicle or a tram is clear when its tail has passed, and a pedestrian only at the far kerb.
fn centimetres_to_clear(movement: Movement, point: Metres) -> Int {
  match movement.kind {
    :vehicle | :tram => point.units + movement.length.units
    :pedestrian => movement.length.units
  }
}

// Pedestrians set off from both kerbs.
fn centimetres_to_reach(movement: Movement, point: Metres) -> Int {
  match movement.kind {
    :vehicle | :tram => point.units
    :pedestrian => min(point.units, movement.length.units - point.units)
  }
}

// ## The terms of the claims

pub spec fn is_mutual(clearances: Clearances) -> Bool {
  every pair, _ in clearances { clearances.has((pair.1, pair.0)) }
}

// Whether the last to leave has gone before the first can arrive, if the greens are this far apart.
spec fn is_clear_after(
  seconds: Int,
  clearing: Movement,
  from: Metres,
  entering: Movement,
  to: Metres,
) -> Bool {
  way_out = clearing.length.units + if clearing.kind is :pedestrian { 0 } else { from.units }
  head_start = seconds - amber_time(clearing)
  slow = clearing.clearing_speed.units
  fast = entering.entering_speed.units

  leaves_first(way_out, slow, head_start, to.units, fast)
    and (entering.kind is not :pedestrian
      or leaves_first(way_out, slow, head_start, entering.length.units - to.units, fast))
}

// This is 3.6 * way_out / slow <= head_start + 3.6 * way_in / fast, without its divisions.
spec fn leaves_first(way_out: Int, slow: Int, head_start: Int, way_in: Int, fast: Int) -> Bool {
  36 * way_out * fast <= 10 * head_start * slow * fast + 36 * way_in * slow
}

spec fn protects(clearances: Clearances, layout: Geometry, from: Point, to: Point) -> Bool {
  clearances.get((from.movement, to.movement)) is some(seconds)
    and layout.movements.get(from.movement) is some(clearing)
    and layout.movements.get(to.movement) is some(entering)
    and seconds >= time_at_point(clearing, from.distance, entering, to.distance)
    and if layout.agreed.get((from.movement, to.movement)) is some(agreed) { seconds >= agreed }
}

spec fn calls_for(
  layout: Geometry,
  from: Point,
  to: Point,
  pair: (Name, Name),
  seconds: Int,
) -> Bool {
  pair == (from.movement, to.movement)
    and layout.movements.get(from.movement) is some(clearing)
    and layout.movements.get(to.movement) is some(entering)
    and (seconds == time_at_point(clearing, from.distance, entering, to.distance)
      or layout.agreed.get(pair) == seconds)
}
