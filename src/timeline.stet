// A timeline is a list of stages, each with the seconds in which it's green. The end of a cycle and
// a change of plans are the same thing here: one timeline followed by another.
import ./clearance { Clearances }
import ./names { Name }

// A stage's green, from second `start` up to but not including second `end`. `stretched` is its
// plan's list of the signals that may use the changeovers.
pub data Period { stage: Name, movements: List<Name>, stretched: List<Name>, start: Int, end: Int }

pub fn Period.green(self) -> Int { @end - @start }

// Returns how far `next` has to be delayed, so that it can follow `previous`. Every pair of periods
// counts, since a long clearance time can outlast the stage in between.
pub fn least_delay(clearances: Clearances, previous: [Period], next: [Period]) -> Int {
  claim result >= 0 and can_follow(clearances, previous, next, result)
  claim result == 0 or has_no_slack(clearances, previous, next, result)

  var delay = 0
  for earlier in previous {
    for later in next {
      gap = longest_clearance(clearances, earlier.movements, later.movements)
      delay = max(delay, earlier.end + gap - later.start)
    }
  }

  delay
}

pub fn longest_clearance(clearances: Clearances, ending: [Name], starting: [Name]) -> Size {
  claim is_enough(clearances, ending, starting, result)
  claim result == 0 or any pair, seconds in clearances {
    ending.has(pair.0) and starting.has(pair.1) and seconds == result
  }

  var longest: Size = 0
  for from in ending {
    for to in starting {
      if clearances.get((from, to)) is some(seconds) { longest = max(longest, seconds) }
    }
  }

  longest
}

// Returns `previous`, and then `next` with its times delayed.
pub fn join(previous: [Period], next: [Period], delay: Int) -> List<Period> {
  claim result.size == previous.size + next.size
  claim every i in 0..previous.size { result[i] == previous[i] }
  claim every i in previous.size..result.size {
    is_moved(result[i], next[i - previous.size], delay, delay)
  }

  previous + next.map(period => period.moved(delay, delay))
}

// Adds seconds to one period's green, and delays all that comes after it.
pub fn lengthen(periods: [Period], index: Size, seconds: Size) -> List<Period> {
  claim result.size == periods.size
  claim every i in 0..periods.size {
    is_moved(
      result[i],
      periods[i],
      if i > index { seconds } else { 0 },
      if i >= index { seconds } else { 0 },
    )
  }

  List.filled_by(periods.size, i => {
    if i < index { return periods[i] }
    periods[i].moved(if i == index { 0 } else { seconds }, seconds)
  })
}

fn Period.moved(self, start_by: Int, end_by: Int) -> Period {
  Period { ..self, start: @start + start_by, end: @end + end_by }
}

// ## What makes a timeline safe

pub spec fn is_safe(clearances: Clearances, periods: [Period]) -> Bool {
  every j in 0..periods.size {
    periods[j].start < periods[j].end
      and is_conflict_free(clearances, periods[j].movements)
      and every i in 0..j { are_apart(clearances, periods[i], periods[j], 0) }
  }
}

pub spec fn is_conflict_free(clearances: Clearances, movements: [Name]) -> Bool {
  every pair, _ in clearances { not (movements.has(pair.0) and movements.has(pair.1)) }
}

pub spec fn can_follow(
  clearances: Clearances,
  previous: [Period],
  next: [Period],
  delay: Int,
) -> Bool {
  every earlier in previous {
    every later in next { are_apart(clearances, earlier, later, delay) }
  }
}

pub spec fn are_apart(clearances: Clearances, earlier: Period, later: Period, delay: Int) -> Bool {
  later.start + delay - earlier.end
    >= longest_clearance(clearances, earlier.movements, later.movements)
}

// If `next` came a second sooner, it would overlap `previous` or cut a clearance time short.
pub spec fn has_no_slack(
  clearances: Clearances,
  previous: [Period],
  next: [Period],
  delay: Int,
) -> Bool {
  not can_follow(clearances, previous, next, delay - 1)
}

spec fn is_enough(clearances: Clearances, ending: [Name], starting: [Name], gap: Int) -> Bool {
  every pair, seconds in clearances {
    if ending.has(pair.0) and starting.has(pair.1) { gap >= seconds }
  }
}

pub spec fn is_moved(moved: Period, period: Period, start_by: Int, end_by: Int) -> Bool {
  moved.stage == period.stage
    and moved.movements == period.movements
    and moved.stretched == period.stretched
    and moved.start == period.start + start_by
    and moved.end == period.end + end_by
}

pub spec fn has_stage(periods: [Period], movement: Name) -> Bool {
  any i in 0..periods.size { periods[i].movements.has(movement) }
}

pub spec fn has_only(periods: [Period], movements: [Name]) -> Bool {
  every name: Name {
    if has_stage(periods, name) { movements.has(name) }
  }
}

pub spec fn has_green(periods: [Period], movement: Name, second: Int) -> Bool {
  any i in 0..periods.size { has_green_from(periods, i, movement, second) }
}

pub spec fn has_green_from(periods: [Period], index: Int, movement: Name, second: Int) -> Bool {
  period = periods.get(index) else return false
  is_held =
    periods.get(index + 1) is some(next) and next.movements.has(movement) and second < next.start
  period.movements.has(movement) and period.start <= second and (second < period.end or is_held)
}

pub proof fn safe_when_joined(
  clearances: Clearances,
  previous: [Period],
  next: [Period],
  delay: Int,
) {
  require is_safe(clearances, previous), is_safe(clearances, next)
  require can_follow(clearances, previous, next, delay)
  claim if join(previous, next, delay) returns joined { is_safe(clearances, joined) }
}
