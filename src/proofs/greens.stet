// The terms and lemmas that the greens' claims are proved by.
part of greens

// ## A track after each step

spec fn has_every_track(periods: [Period], tracks: [Track]) -> Bool {
  every period in periods {
    every name in period.movements {
      any k in 0..tracks.size { tracks[k].movement == name }
    }
  }
}

spec fn has_its_stages(periods: [Period], track: Track) -> Bool {
  track.greens.size == periods.size and every i in 0..periods.size {
    (track.greens[i] is not none) == periods[i].movements.has(track.movement)
  }
}

spec fn is_planned(periods: [Period], track: Track) -> Bool {
  has_its_stages(periods, track) and every i in 0..periods.size {
    if track.greens[i] is some(green) {
      is_held = i + 1 < periods.size and periods[i + 1].movements.has(track.movement)
      green.start == periods[i].start
        and green.end == if is_held { periods[i + 1].start } else { periods[i].end }
    }
  }
}

spec fn is_ended(clearances: Clearances, periods: [Period], track: Track) -> Bool {
  has_its_stages(periods, track) and every i in 0..periods.size {
    if track.greens[i] is some(green) {
      green.start == periods[i].start and ends_at(clearances, periods, i, track.movement, green.end)
    }
  }
}

spec fn is_started(clearances: Clearances, periods: [Period], track: Track) -> Bool {
  has_its_stages(periods, track) and every i in 0..periods.size {
    if track.greens[i] is some(green) {
      starts_at(clearances, periods, i, track.movement, green.start)
        and ends_at(clearances, periods, i, track.movement, green.end)
    }
  }
}

spec fn ends_at(
  clearances: Clearances,
  periods: [Period],
  index: Int,
  movement: Name,
  end: Int,
) -> Bool {
  every second: Int {
    (second < end) == lasts_until(clearances, periods, index, movement, second)
  }
}

spec fn starts_at(
  clearances: Clearances,
  periods: [Period],
  index: Int,
  movement: Name,
  start: Int,
) -> Bool {
  every second: Int {
    (second >= start) == has_started(clearances, periods, index, movement, second)
  }
}

// ## Two greens of a safe timeline

pub proof fn periods_are_apart(
  clearances: Clearances,
  periods: [Period],
  i: Int,
  clearing: Name,
  second: Int,
  j: Int,
  entering: Name,
  later: Int,
) {
  require is_safe(clearances, periods)
  claim if 0 <= i <= j < periods.size
      and periods[i].movements.has(clearing)
      and periods[j].movements.has(entering)
      and lasts_until(clearances, periods, i, clearing, second)
      and has_started(clearances, periods, j, entering, later)
      and clearances.get((clearing, entering)) is some(needed) {
    later > second + needed
  }
}
