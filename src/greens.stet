// Works out when each signal of a timeline is green. It has its stages' greens, and if it's
// stretched, as much of the changeovers around them as its clearance times allow.
import ./clearance { Clearances }
import ./names { Name }
import ./timeline { Period }

// From second `start` up to but not including second `end`.
data Green { start: Int, end: Int }

// A signal's green in each period of a timeline, or none where it isn't in that stage.
pub type Track { pub readonly movement: Name, greens: List<Green?> }

pub fn Track.is_green(self, second: Int) -> Bool {
  @greens.any(it => it is some(green) and green.start <= second < green.end)
}

// Every end is settled before any start, so an end gets the seconds that both could use.
pub fn of_timeline(movements: [Name], clearances: Clearances, periods: [Period]) -> List<Track> {
  planned = movements.map(movement => as_planned(periods, movement))
  ended = planned.map(track => end_late(clearances, periods, planned, track))
  ended.map(track => start_early(clearances, periods, ended, track))
}

// A movement that's in two stages in a row stays green between them.
fn as_planned(periods: [Period], movement: Name) -> Track {
  greens: List<Green?> = List.filled_by(periods.size, i => {
    period = periods[i]
    if not period.movements.has(movement) { return none }
    if periods.get(i + 1) is some(next) and next.movements.has(movement) {
      Green { start: period.start, end: next.start }
    } else {
      Green { start: period.start, end: period.end }
    }
  })

  Track { movement, greens }
}

// Every later period counts, since a long clearance time can outlast the stage in between.
fn end_late(clearances: Clearances, periods: [Period], planned: [Track], track: Track) -> Track {
  latest = latest_ends(clearances, periods, planned, track.movement)
  greens: List<Green?> = List.filled_by(periods.size, i => {
    green = try track.greens[i]
    if periods[i].stretched.has(track.movement) and latest[i + 1..].min() is some(end) {
      Green { ..green, end }
    } else {
      green
    }
  })

  Track { movement: track.movement, greens }
}

fn start_early(clearances: Clearances, periods: [Period], ended: [Track], track: Track) -> Track {
  earliest = earliest_starts(clearances, periods, ended, track.movement)
  greens: List<Green?> = List.filled_by(periods.size, i => {
    green = try track.greens[i]
    if periods[i].stretched.has(track.movement) and earliest[..i].max() is some(start) {
      Green { ..green, start }
    } else {
      green
    }
  })

  Track { movement: track.movement, greens }
}

// For each period, how late it lets an earlier green of this movement end.
fn latest_ends(
  clearances: Clearances,
  periods: [Period],
  planned: [Track],
  movement: Name,
) -> List<Int> {
  var latest = periods.map(period => period.start)
  for other in planned {
    needed = clearances.get((movement, other.movement)) else continue
    latest = List.filled_by(periods.size, i => {
      if other.greens[i] is some(green) { min(latest[i], green.start - needed) } else { latest[i] }
    })
  }

  latest
}

// For each period, how early it lets a later green of this movement start.
fn earliest_starts(
  clearances: Clearances,
  periods: [Period],
  ended: [Track],
  movement: Name,
) -> List<Int> {
  var earliest = periods.map(period => period.end)
  for other in ended {
    needed = clearances.get((other.movement, movement)) else continue
    earliest = List.filled_by(periods.size, i => {
      if other.greens[i] is some(green) {
        max(earliest[i], green.end + needed)
      } else {
        earliest[i]
      }
    })
  }

  earliest
}
