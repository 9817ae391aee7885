// Works out when each signal of a timeline is green. It has its stages' greens, and if it's
// stretched, as much of the changeovers around them as its clearance times allow.
import ./clearance { Clearances }
import ./names { Name }
import ./timeline { is_safe, Period }

part proofs/greens

// From second `start` up to but not including second `end`.
data Green { start: Int, end: Int }

// A signal's green in each period of a timeline, or none where it isn't in that stage.
pub type Track { pub readonly movement: Name, greens: List<Green?> }

pub fn Track.is_green(self, second: Int) -> Bool {
  @greens.any(it => it is some(green) and green.start <= second < green.end)
}

// Every end is settled before any start, so an end gets the seconds that both could use.
pub fn of_timeline(movements: [Name], clearances: Clearances, periods: [Period]) -> List<Track> {
  proved require is_safe(clearances, periods), timeline.has_only(periods, movements)
  claim result.size == movements.size and every i, track in result {
    track.movement == movements[i] and every second: Int {
      track.is_green(second) == is_given_green(clearances, periods, track.movement, second)
    }
  }

  planned = movements.map(movement => as_planned(periods, movement))
  ended = planned.map(track => end_late(clearances, periods, planned, track))
  ended.map(track => start_early(clearances, periods, ended, track))
}

// A movement that's in two stages in a row stays green between them.
fn as_planned(periods: [Period], movement: Name) -> Track {
  claim result.movement == movement and is_planned(periods, result)

  greens: List<Green?> = List.filled_by(periods.size, i => {
    period = periods[i]
    if not period.movements.has(movement) { return none }
    if periods.get(i + 1) is some(next) and next.movements.has(movement) {
      Green { start: period.start, end: next.start }
    } else {
      Green { start: period.start, end: period.end }
    }
  })

  Track { movement, greens }
}

// Every later period counts, since a long clearance time can outlast the stage in between.
fn end_late(clearances: Clearances, periods: [Period], planned: [Track], track: Track) -> Track {
  proved require is_safe(clearances, periods), has_every_track(periods, planned)
  proved require is_planned(periods, track), every other in planned { is_planned(periods, other) }
  claim result.movement == track.movement and is_ended(clearances, periods, result)

  latest = end_limits(clearances, periods, planned, track.movement)
  greens: List<Green?> = List.filled_by(periods.size, i => {
    green = try track.greens[i]
    if periods[i].stretched.has(track.movement) and latest[i + 1..].min() is some(end) {
      Green { ..green, end }
    } else {
      green
    }
  })

  Track { movement: track.movement, greens }
}

fn start_early(clearances: Clearances, periods: [Period], ended: [Track], track: Track) -> Track {
  proved require is_safe(clearances, periods), has_every_track(periods, ended)
  proved require is_ended(clearances, periods, track)
  proved require every other in ended { is_ended(clearances, periods, other) }
  claim result.movement == track.movement and is_started(clearances, periods, result)

  earliest = start_limits(clearances, periods, ended, track.movement)
  greens: List<Green?> = List.filled_by(periods.size, i => {
    green = try track.greens[i]
    if periods[i].stretched.has(track.movement) and earliest[..i].max() is some(start) {
      Green { ..green, start }
    } else {
      green
    }
  })

  Track { movement: track.movement, greens }
}

// For each period, how late it lets an earlier green of this movement end.
fn end_limits(
  clearances: Clearances,
  periods: [Period],
  planned: [Track],
  movement: Name,
) -> List<Int> {
  proved require has_every_track(periods, planned),
    every other in planned { is_planned(periods, other) }
  claim result.size == periods.size and every i in 0..periods.size {
    every second: Int {
      (second < result[i]) == clears_before(clearances, movement, second, periods[i])
    }
  }

  var latest = periods.map(period => period.start)
  for at, other in planned {
    invariant latest.size == periods.size and every i in 0..periods.size {
      every second: Int {
        (second < latest[i])
          == (second < periods[i].start and every k in 0..at {
            if periods[i].movements.has(planned[k].movement)
                and clearances.get((movement, planned[k].movement)) is some(needed) {
              second + needed < periods[i].start
            }
          })
      }
    }

    needed = clearances.get((movement, other.movement)) else continue
    latest = List.filled_by(periods.size, i => {
      if other.greens[i] is some(green) { min(latest[i], green.start - needed) } else { latest[i] }
    })
  }

  latest
}

// For each period, how early it lets a later green of this movement start.
fn start_limits(
  clearances: Clearances,
  periods: [Period],
  ended: [Track],
  movement: Name,
) -> List<Int> {
  proved require has_every_track(periods, ended),
    every other in ended { is_ended(clearances, periods, other) }
  claim result.size == periods.size and every i in 0..periods.size {
    every second: Int {
      (second >= result[i]) == has_cleared(clearances, periods, i, movement, second)
    }
  }

  var earliest = periods.map(period => period.end)
  for at, other in ended {
    invariant earliest.size == periods.size and every i in 0..periods.size {
      every second: Int {
        (second >= earliest[i])
          == (second >= periods[i].end and every k in 0..at {
            if periods[i].movements.has(ended[k].movement)
                and clearances.get((ended[k].movement, movement)) is some(needed) {
              not lasts_until(clearances, periods, i, ended[k].movement, second - needed)
            }
          })
      }
    }

    needed = clearances.get((other.movement, movement)) else continue
    earliest = List.filled_by(periods.size, i => {
      if other.greens[i] is some(green) {
        max(earliest[i], green.end + needed)
      } else {
        earliest[i]
      }
    })
  }

  earliest
}

// ## Which seconds are green

pub spec fn is_given_green(
  clearances: Clearances,
  periods: [Period],
  movement: Name,
  second: Int,
) -> Bool {
  any i in 0..periods.size {
    periods[i].movements.has(movement)
      and has_started(clearances, periods, i, movement, second)
      and lasts_until(clearances, periods, i, movement, second)
  }
}

// The green that a movement has in this period hasn't ended before `second`.
pub spec fn lasts_until(
  clearances: Clearances,
  periods: [Period],
  index: Int,
  movement: Name,
  second: Int,
) -> Bool {
  period = periods.get(index) else return false
  if second < period.end { return true }
  next = periods.get(index + 1) else return false
  second < next.start
    and (next.movements.has(movement)
      or (period.stretched.has(movement) and every later in index + 1..periods.size {
        clears_before(clearances, movement, second, periods[later])
      }))
}

// If a movement's green ended with this second, all of a later stage could still start on time.
pub spec fn clears_before(
  clearances: Clearances,
  movement: Name,
  second: Int,
  later: Period,
) -> Bool {
  second < later.start and every other in later.movements {
    if clearances.get((movement, other)) is some(needed) { second + needed < later.start }
  }
}

// The green that a movement has in this period has started by `second`.
pub spec fn has_started(
  clearances: Clearances,
  periods: [Period],
  index: Int,
  movement: Name,
  second: Int,
) -> Bool {
  period = periods.get(index) else return false
  second >= period.start
    or (index > 0
      and period.stretched.has(movement)
      and every earlier in 0..index { has_cleared(clearances, periods, earlier, movement, second) })
}

// By `second`, this period is over, and its stretched greens are out of the movement's way.
pub spec fn has_cleared(
  clearances: Clearances,
  periods: [Period],
  index: Int,
  movement: Name,
  second: Int,
) -> Bool {
  period = periods.get(index) else return false
  second >= period.end and every other in period.movements {
    if clearances.get((other, movement)) is some(needed) {
      not lasts_until(clearances, periods, index, other, second - needed)
    }
  }
}

// ## What stretching can't do

// If a movement is green in one second, then one that crosses it isn't green in that second, nor in
// any later one until the clearance time has passed.
pub proof fn greens_are_apart(
  clearances: Clearances,
  periods: [Period],
  clearing: Name,
  entering: Name,
  second: Int,
  later: Int,
) {
  require is_safe(clearances, periods), clearance.is_mutual(clearances)
  claim if clearances.get((clearing, entering)) is some(needed)
      and second <= later <= second + needed {
    not (is_given_green(clearances, periods, clearing, second)
      and is_given_green(clearances, periods, entering, later))
  }

  prove every i in 0..periods.size {
    every j in 0..periods.size {
      if clearances.get((clearing, entering)) is some(needed)
          and second <= later <= second + needed {
        not (periods[i].movements.has(clearing)
          and periods[j].movements.has(entering)
          and has_started(clearances, periods, i, clearing, second)
          and lasts_until(clearances, periods, i, clearing, second)
          and has_started(clearances, periods, j, entering, later)
          and lasts_until(clearances, periods, j, entering, later))
      }
    }
  } by {
    // Either one's stage may come first, which is why conflicts have to be mutual.
    periods_are_apart(clearances, periods, i, clearing, second, j, entering, later)

    // The same, with the entering movement's stage first.
    periods_are_apart(clearances, periods, j, entering, later, i, clearing, second)
  }
}

// A signal keeps every second that its stages give it, and gains none unless a list names it.
pub proof fn only_adds_green(
  clearances: Clearances,
  periods: [Period],
  movement: Name,
  second: Int,
) {
  claim if timeline.has_green(periods, movement, second) {
    is_given_green(clearances, periods, movement, second)
  }

  claim if (every period in periods { not period.stretched.has(movement) }) {
    is_given_green(clearances, periods, movement, second)
      == timeline.has_green(periods, movement, second)
  }
}
