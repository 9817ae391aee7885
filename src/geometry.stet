// A junction's geometry: the path of each movement, the points where two paths cross, and the
// clearance times that were agreed with the road authority.
import bytes { Bytes }
import ./names { Name }
import ./refusal { Refusal }

const max_movements = 64
const max_crossings = 2_048

pub type Hundredths = Decimal(2)
pub type Metres = Hundredths where 0 <= it <= 1_000
pub type Speed = Hundredths where 1 <= it <= 200  // In km/h.
pub type AgreedTime = Int where 1 <= it <= 99     // In seconds.

pub type Kind = vehicle | tram | pedestrian

// A stream of traffic that has a signal of its own.
pub data Movement {
  kind: Kind,
  clearing_speed: Speed,  // Of the slowest that's still on its way out when the green has ended.
  entering_speed: Speed,  // Of the fastest that arrives as the green begins.
  length: Metres,         // Of the vehicle or the tram, or of a footpath from kerb to kerb.
}

// A place on a movement's path, measured from its stop line, or on a footpath from either kerb.
pub data Point { movement: Name, distance: Metres }

// One place, as measured along each of two paths.
pub data Crossing { first: Point, second: Point }

pub type Geometry {
  pub readonly movements: Map<Name, Movement> = Map(),
  pub readonly crossings: List<Crossing> = [],
  pub readonly agreed: Map<(Name, Name), AgreedTime> = Map(),  // By (ending, starting).
}
  claim every crossing in @crossings {
    @movements.has(crossing.first.movement) and @movements.has(crossing.second.movement)
  }

  // This is claimed of the edits, since a claim on the value is tested each time that one is read,
  // which took 0.1 s at the limits.
  claim every method {
    if agreed_pairs_cross(old self) { agreed_pairs_cross(self) }
  }

pub Geometry is Bytes, Equal

pub type Edit =
  | set_path(name: Name, movement: Movement)
  | remove_path(name: Name)
  | cross(Crossing)
  | uncross(first: Name, second: Name)
  | agree(ending: Name, starting: Name, seconds: AgreedTime)
  | unagree(ending: Name, starting: Name)

pub fn Geometry.new() -> Geometry {
  claim agreed_pairs_cross(result)

  Geometry {}
}

pub fn Geometry.movement(self, name: Name) -> Movement {
  @movements.get(name) else fail Refusal.missing(:movement, name)
}

pub fn Geometry.apply(edit self, change: Edit) {
  claim if succeeds { is_applied(change, old self, self) }

  match change {
    :set_path(name, movement) => @set_path(name, movement)
    :remove_path(name) => @remove_path(name)
    :cross(crossing) => @cross(crossing)
    :uncross(first, second) => @uncross(first, second)
    :agree(ending, starting, seconds) => @agree(ending, starting, seconds)
    :unagree(ending, starting) => @unagree(ending, starting)
  }
}

// The edit was made, and nothing else. A crossing point that got lost would let two movements be
// green together, and no claim about clearance times would notice.
pub spec fn is_applied(change: Edit, before: Geometry, after: Geometry) -> Bool {
  has_its_agreed_times(change, before, after) and match change {
    :set_path(name, movement) => after.movements.get(name) == movement
      and has_other_paths(before, after, name)
      and after.crossings == before.crossings
    :remove_path(name) => not after.movements.has(name)
      and has_other_paths(before, after, name)
      and after.crossings
        == before.crossings.filter(it => it.first.movement != name and it.second.movement != name)
    :cross(crossing) => after.movements == before.movements
      and (after.crossings == before.crossings or after.crossings == before.crossings + [crossing])
      and (after.crossings.has(crossing)
        or after.crossings.has(Crossing { first: crossing.second, second: crossing.first }))
    :uncross(a, b) => after.movements == before.movements
      and after.crossings == before.crossings.filter(it => {
        pair = (it.first.movement, it.second.movement)
        pair != (a, b) and pair != (b, a)
      })
    :agree(_, _, _) | :unagree(_, _) =>
      after.movements == before.movements and after.crossings == before.crossings
  }
}

spec fn has_its_agreed_times(change: Edit, before: Geometry, after: Geometry) -> Bool {
  every pair: (Name, Name) {
    after.agreed.get(pair) == match change {
      :agree(ending, starting, seconds) if pair == (ending, starting) => seconds
      :unagree(ending, starting) if pair == (ending, starting) => none
      :uncross(a, b) if pair == (a, b) or pair == (b, a) => none
      :remove_path(name) if pair.0 == name or pair.1 == name => none
      else => before.agreed.get(pair)
    }
  }
}

pub spec fn agreed_pairs_cross(layout: Geometry) -> Bool {
  every pair, _ in layout.agreed {
    any crossing in layout.crossings {
      pair == (crossing.first.movement, crossing.second.movement)
        or pair == (crossing.second.movement, crossing.first.movement)
    }
  }
}

spec fn has_other_paths(before: Geometry, after: Geometry, name: Name) -> Bool {
  every other: Name {
    other == name or after.movements.get(other) == before.movements.get(other)
  }
}

// A movement that's entered again keeps its crossings and its agreed times.
fn Geometry.set_path(edit self, name: Name, movement: Movement) {
  if @movements.size >= max_movements and not @movements.has(name) {
    fail Refusal.too_many(:movement, max_movements)
  }

  // Speeds that were typed in the wrong order would shorten every clearance time.
  if movement.clearing_speed > movement.entering_speed {
    fail Refusal.invalid("a clearing speed no higher than the entering speed")
  }

  for crossing in @crossings {
    for point in [crossing.first, crossing.second] {
      if point.movement == name { movement.check_reaches(point) }
    }
  }

  @movements[name] = movement
}

fn Geometry.remove_path(edit self, name: Name) {
  _ = @movement(name)
  @crossings.retain(crossing => not crossing.is_on(name))
  @agreed.retain((pair, _) => pair.0 != name and pair.1 != name)
  @movements.retain((other, _) => other != name)
}

// Two paths may cross at several points.
fn Geometry.cross(edit self, crossing: Crossing) {
  Crossing { first, second } = crossing
  if first.movement == second.movement { fail Refusal.invalid("two different movements") }
  for point in [first, second] { @movement(point.movement).check_reaches(point) }

  mirrored = Crossing { first: second, second: first }
  if @crossings.has(crossing) or @crossings.has(mirrored) { return }
  if @crossings.size >= max_crossings { fail Refusal.too_many(:crossing, max_crossings) }
  @crossings.push(crossing)
}

fn Geometry.uncross(edit self, first: Name, second: Name) {
  @check_crossing(first, second)
  @crossings.retain(crossing => not crossing.joins(first, second))
  @agreed.retain((pair, _) => pair != (first, second) and pair != (second, first))
}

// A time that's shorter than the geometry needs is kept too. A new survey can leave one like that,
// and what `show` prints of it has to be accepted again.
fn Geometry.agree(edit self, ending: Name, starting: Name, seconds: AgreedTime) {
  for name in [ending, starting] { _ = @movement(name) }
  @check_crossing(ending, starting)
  @agreed[(ending, starting)] = seconds
}

fn Geometry.unagree(edit self, ending: Name, starting: Name) {
  if not @agreed.has((ending, starting)) { fail Refusal.not_agreed(ending, starting) }
  @agreed.retain((pair, _) => pair != (ending, starting))
}

fn Geometry.check_crossing(self, first: Name, second: Name) {
  if not @crossings.any(crossing => crossing.joins(first, second)) {
    fail Refusal.not_crossing(first, second)
  }
}

// Only a footpath has a known end.
fn Movement.check_reaches(self, point: Point) {
  if @kind is :pedestrian and point.distance > @length { fail Refusal.off_path(point.movement) }
}

fn Crossing.is_on(self, name: Name) -> Bool { @first.movement == name or @second.movement == name }

fn Crossing.joins(self, a: Name, b: Name) -> Bool { a != b and @is_on(a) and @is_on(b) }
