// Runs a timing for several cycles, as charts and loads need.
part of timing

// Returns this many cycles, one after another.
pub fn Timing.repeated(self, count: Size, clearances: ProofOnly<Clearances>) -> List<Period> {
  proved require can_repeat(clearances, @periods, @cycle)
  claim is_safe(clearances, result)
  claim count == 0 or runs_at(result, 0, @periods, 0)
  claim result.size == count * @periods.size and is_periodic(result, @periods.size, @cycle)
  claim if (every period in @periods { period.start >= 0 }) {
    every period in result { period.start >= 0 }
  }

  claim every name: Name {
    if timeline.has_stage(result, name) { timeline.has_stage(@periods, name) }
  }

  var periods = List<Period>()
  for done in 0..count {
    // The cycles so far are safe, and one more can follow them.
    invariant is_safe(clearances, periods)
    invariant every name: Name {
      if timeline.has_stage(periods, name) { timeline.has_stage(@periods, name) }
    }

    invariant can_follow(clearances, periods, @periods, done * @cycle)
    invariant if done > 0 {
      every i in 0..@periods.size {
        timeline.is_moved(
          periods[periods.size - @periods.size + i],
          @periods[i],
          (done - 1) * @cycle,
          (done - 1) * @cycle,
        )
      }
    }

    periods = timeline.join(periods, @periods, done * @cycle)
  }

  periods
}
