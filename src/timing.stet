// Works out when each of a plan's stages is green.
import ./clearance { Clearances }
import ./geometry { Geometry }
import ./lights { min_green }
import ./names { Name }
import ./plan { Cycle, Plan, Stage }
import ./refusal { Refusal }
import ./spacing { Leads }
import ./split
import ./timeline { can_follow, is_safe, Period }

part timing/terms, proofs/timing

// One cycle, which begins with its first stage's green.
pub data Timing { cycle: Cycle, periods: List<Period> }

pub fn build(entered: Plan, layout: Geometry, clearances: Clearances) -> Timing {
  claim if succeeds {
    result.cycle == entered.cycle and can_repeat(clearances, result.periods, result.cycle)
  }

  claim if succeeds { follows_stages(result.periods, entered.stages) }
  claim if succeeds {
    every period in result.periods { period.stretched == entered.stretched }
  }

  claim if succeeds { timeline.has_only(result.periods, layout.movements.keys()) }

  // If there's a safe way to divide the cycle by demand with plain changeovers, that's the timing.
  claim every plain: List<Period> {
    if succeeds and is_plain_run(plain, entered.stages, clearances, entered.cycle) {
      have_same_times(result.periods, plain)
    }
  }

  // The plan fills its cycle. Unless its changeovers are plain, each is as short as it is between
  // the shortest greens, including the one that ends the cycle.
  claim if succeeds and not has_plain_changeovers(result.periods, result.cycle, clearances) {
    tightest(
      entered.stages,
      entered.stretched,
      entered.cycle,
      leads_between(entered.stages, clearances),
      proof_only(clearances),
    ) returns tight
      and have_same_changeovers(
        result.periods,
        result.cycle,
        tight,
        timeline.least_delay(clearances, tight, tight),
      )
  }

  // Whichever changeovers it has, no stage has less green than with padded ones.
  claim if succeeds {
    with_padded_changeovers(
      entered,
      leads_between(entered.stages, clearances),
      proof_only(clearances),
    ) returns padded and has_no_longer_greens(padded, result.periods)
  }

  claim if succeeds { is_divided_by_demand(result.periods, entered.stages) }

  // A plan is refused only if it doesn't suit the geometry, or there's no safe way at all to run
  // its stages in its cycle. Then the engineer is told the shortest cycle that has one.
  claim succeeds
    == (entered.suits(layout, clearances)
      and is_long_enough(entered.cycle, entered.stages, clearances))
  claim if fails :cycle_too_short(shortest) { is_shortest(shortest, entered.stages, clearances) }

  // Every stage has at least the shortest green, inside the cycle, and a busier one never has less
  // than a quieter one.
  claim if succeeds {
    result.periods.size == entered.stages.size and every i, period in result.periods {
      period.start >= 0
        and period.end <= result.cycle
        and period.green() >= min_green
        and every j, other in result.periods {
          entered.stages[i].demand() <= entered.stages[j].demand()
            or period.green() >= other.green()
        }
    }
  }

  // No movement is left at red.
  claim if succeeds {
    every name, _ in layout.movements {
      any period in result.periods { period.movements.has(name) }
    }
  }

  fill_cycle(entered, checked_leads(entered, layout, clearances), proof_only(clearances))
}

// This is the slow part of a timing, and is the same for any cycle.
pub fn checked_leads(entered: Plan, layout: Geometry, clearances: Clearances) -> Leads {
  claim succeeds == entered.suits(layout, clearances)
  claim never fails :cycle_too_short(_)
  claim if succeeds {
    result == leads_between(entered.stages, clearances)
      and are_checked_leads(result, entered.stages, clearances)
  }

  entered.check_suits(layout, clearances)
  leads_between(entered.stages, clearances)
}

// Padded changeovers fit if any do, so they decide whether there's a timing. Plain ones leave more
// green, and take their place wherever that's safe.
pub fn fill_cycle(entered: Plan, leads: Leads, clearances: ProofOnly<Clearances>) -> Timing {
  proved require are_checked_leads(leads, entered.stages, clearances)
  claim succeeds == is_long_enough(entered.cycle, entered.stages, clearances)
  claim succeeds == (spacing.earliest_starts(leads, entered.cycle) is not none)
  claim if fails :cycle_too_short(shortest) { is_shortest(shortest, entered.stages, clearances) }
  claim if succeeds {
    result.cycle == entered.cycle
      and can_repeat(clearances, result.periods, result.cycle)
      and follows_stages(result.periods, entered.stages)
  }

  claim if succeeds and not has_plain_changeovers(result.periods, result.cycle, clearances) {
    tightest(entered.stages, entered.stretched, entered.cycle, leads, clearances) returns tight
      and have_same_changeovers(
        result.periods,
        result.cycle,
        tight,
        timeline.least_delay(clearances, tight, tight),
      )
  }

  claim if succeeds { is_shared_out(result.periods, entered) }
  claim every plain: List<Period> {
    if succeeds and is_plain_run(plain, entered.stages, clearances, entered.cycle) {
      have_same_times(result.periods, plain)
    }
  }

  claim if succeeds {
    with_padded_changeovers(entered, leads, clearances) returns padded
      and has_no_longer_greens(padded, result.periods)
  }

  padded = with_padded_changeovers(entered, leads, clearances)
  periods = with_plain_changeovers(entered, leads, clearances)
    else return Timing { cycle: entered.cycle, periods: padded }

  proof plain_has_most_green(periods, padded, entered.stages, clearances, entered.cycle)
  Timing { cycle: entered.cycle, periods }
}

// Each changeover only waits for the stage just before it. Returns none if that doesn't fit, or if
// the greens in between are too short for a clearance time that spans them.
fn with_plain_changeovers(
  entered: Plan,
  leads: Leads,
  clearances: ProofOnly<Clearances>,
) -> List<Period>? {
  proved require are_checked_leads(leads, entered.stages, clearances)
  claim if result is some(periods) {
    is_plain_run(periods, entered.stages, clearances, entered.cycle)
      and is_shared_out(periods, entered)
  }

  claim every plain: List<Period> {
    if is_plain_run(plain, entered.stages, clearances, entered.cycle) {
      result is some(periods) and have_same_times(periods, plain)
    }
  }

  last = leads.size - 1
  var starts: List<Int> = [0]
  for stage in 0..last {
    invariant starts.size == stage + 1 and starts[0] == 0
    invariant every i in 0..starts.size { 0 <= starts[i] <= starts[stage] }
    invariant every i in 1..starts.size { starts[i] == starts[i - 1] + leads[i - 1][i] }
    invariant every plain: List<Period> {
      if can_run(plain, entered.stages, clearances, entered.cycle) {
        starts[stage] <= plain[stage].start
      }
    }

    starts.push(starts[stage] + leads[stage][stage + 1])
  }

  tight_cycle = starts[last] + leads[last][0]
  if tight_cycle > entered.cycle { return none }

  tight = shortest_greens(entered.stages, entered.stretched, starts)
  periods = share_out(entered, tight, tight_cycle, clearances)
  prove has_plain_changeovers(periods, entered.cycle, clearances)
  prove every plain: List<Period> {
    if is_plain_run(plain, entered.stages, clearances, entered.cycle) {
      have_same_times(periods, plain) and can_repeat(clearances, periods, entered.cycle)
    }
  } by {
    changeovers_decide_times(periods, plain, entered.stages, entered.cycle)
  }

  if keeps_clearances(entered, periods, leads, clearances) { periods } else { none }
}

// The changeovers are long enough even between the shortest greens. Lengthening those greens can
// only move two crossing movements further apart.
fn with_padded_changeovers(
  entered: Plan,
  leads: Leads,
  clearances: ProofOnly<Clearances>,
) -> List<Period> {
  proved require are_checked_leads(leads, entered.stages, clearances)
  claim succeeds == is_long_enough(entered.cycle, entered.stages, clearances)
  claim succeeds == (spacing.earliest_starts(leads, entered.cycle) is not none)
  claim if fails :cycle_too_short(shortest) { is_shortest(shortest, entered.stages, clearances) }
  claim if succeeds {
    can_run(result, entered.stages, clearances, entered.cycle) and is_shared_out(result, entered)
  }

  claim if succeeds {
    tightest(entered.stages, entered.stretched, entered.cycle, leads, clearances) returns tight
      and have_same_changeovers(
        result,
        entered.cycle,
        tight,
        timeline.least_delay(clearances, tight, tight),
      )
  }

  tight = tightest(entered.stages, entered.stretched, entered.cycle, leads, clearances)
  tight_cycle = spacing.cycle_for(leads, tight.map(period => period.start))
  prove tight_cycle == timeline.least_delay(clearances, tight, tight)
  share_out(entered, tight, tight_cycle, clearances)
}

// Lengthens the shortest greens by demand, until they fill the plan's cycle.
fn share_out(
  entered: Plan,
  tight: [Period],
  tight_cycle: Int,
  clearances: ProofOnly<Clearances>,
) -> List<Period> {
  proved require follows_stages(tight, entered.stages), not tight.is_empty()
  proved require every period in tight {
    period.end - period.start == min_green and period.stretched == entered.stretched
  }

  claim is_shared_out(result, entered)
  claim have_same_changeovers(result, entered.cycle, tight, tight_cycle)
  claim if can_repeat(clearances, tight, tight_cycle) {
    can_repeat(clearances, result, entered.cycle)
  }

  var periods = copy tight
  greens = split.divide(entered.stages.map(stage => stage.demand()), entered.cycle - tight_cycle)
  for index, green in greens {
    invariant if can_repeat(clearances, tight, tight_cycle) {
      can_repeat(clearances, periods, tight_cycle + greens[..index].sum() - index * min_green)
    }

    invariant have_same_changeovers(
      periods,
      tight_cycle + greens[..index].sum() - index * min_green,
      tight,
      tight_cycle,
    )
    invariant every i, period in periods {
      period.end - period.start == if i < index { greens[i] } else { min_green }
    }

    invariant follows_stages(periods, entered.stages)
    invariant every period in periods { period.stretched == entered.stretched }

    periods = timeline.lengthen(periods, index, green - min_green)
  }

  prove periods.map(it => it.end - it.start) == greens
  periods
}

// Whether each stage has cleared by the next start of every other, in this cycle or the next.
fn keeps_clearances(
  entered: Plan,
  periods: [Period],
  leads: Leads,
  clearances: ProofOnly<Clearances>,
) -> Bool {
  proved require are_checked_leads(leads, entered.stages, clearances)
  proved require is_shared_out(periods, entered)
  claim result == can_repeat(clearances, periods, entered.cycle)

  for i, ending in periods {
    invariant every done in 0..i {
      every j in 0..periods.size {
        timeline.are_apart(
          clearances,
          periods[done],
          periods[j],
          if j > done { 0 } else { entered.cycle },
        )
      }
    }

    for j, starting in periods {
      invariant every done in 0..j {
        timeline.are_apart(
          clearances,
          ending,
          periods[done],
          if done > i { 0 } else { entered.cycle },
        )
      }

      next_start = starting.start + if j > i { 0 } else { entered.cycle }
      if next_start - ending.end < leads[i][j] - min_green { return false }
    }
  }

  true
}

// Gives each stage the shortest green, as early as it can be in a cycle of this length.
fn tightest(
  stages: [Stage],
  stretched: [Name],
  cycle: Cycle,
  leads: Leads,
  clearances: ProofOnly<Clearances>,
) -> List<Period> {
  proved require are_checked_leads(leads, stages, clearances)
  claim if succeeds { can_run(result, stages, clearances, cycle) }
  claim if succeeds {
    every period in result {
      period.end - period.start == min_green and period.stretched == stretched
    }
  }

  claim every other: List<Period> {
    if can_run(other, stages, clearances, cycle) {
      succeeds and every i in 0..stages.size { result[i].start <= other[i].start }
    }
  }

  claim if fails :cycle_too_short(shortest) { is_shortest(shortest, stages, clearances) }

  proof runs_keep_leads(stages, clearances, leads, cycle)
  starts = spacing.earliest_starts(leads, cycle) else {
    shortest = spacing.shortest_cycle(leads)
    proof runs_keep_leads(stages, clearances, leads, shortest - 1)
    prove every other: List<Int> {
      if spacing.fits(leads, other, shortest) {
        can_run(shortest_greens(stages, stretched, other), stages, clearances, shortest)
      }
    }

    fail Refusal.cycle_too_short(shortest)
  }

  shortest_greens(stages, stretched, starts)
}

fn shortest_greens(stages: [Stage], stretched: [Name], starts: [Int]) -> List<Period> {
  proved require starts.size == stages.size
  proved require every start in starts { start + min_green <= Int.max_value() }
  claim never panics

  List.filled_by(stages.size, i => Period {
    stage: stages[i].name,
    movements: stages[i].movements(),
    stretched,
    start: starts[i],
    end: starts[i] + min_green,
  })
}

fn leads_between(stages: [Stage], clearances: Clearances) -> Leads {
  claim are_leads(result, stages, clearances)

  movements = stages.map(stage => stage.movements())
  movements.map(ending => {
    movements.map(starting => min_green + timeline.longest_clearance(clearances, ending, starting))
  })
}

// Returns this many cycles, one after another.
pub fn Timing.repeated(self, count: Size, clearances: ProofOnly<Clearances>) -> List<Period> {
  proved require can_repeat(clearances, @periods, @cycle)
  claim is_safe(clearances, result)
  claim count == 0 or runs_at(result, 0, @periods, 0)
  claim result.size == count * @periods.size and is_periodic(result, @periods.size, @cycle)
  claim if (every period in @periods { period.start >= 0 }) {
    every period in result { period.start >= 0 }
  }

  claim every name: Name {
    if timeline.has_stage(result, name) { timeline.has_stage(@periods, name) }
  }

  var periods = List<Period>()
  for done in 0..count {
    // The cycles so far are safe, and one more can follow them.
    invariant is_safe(clearances, periods)
    invariant every name: Name {
      if timeline.has_stage(periods, name) { timeline.has_stage(@periods, name) }
    }

    invariant can_follow(clearances, periods, @periods, done * @cycle)
    invariant if done > 0 {
      every i in 0..@periods.size {
        timeline.is_moved(
          periods[periods.size - @periods.size + i],
          @periods[i],
          (done - 1) * @cycle,
          (done - 1) * @cycle,
        )
      }
    }

    periods = timeline.join(periods, @periods, done * @cycle)
  }

  periods
}

// The seconds from the end of a stage's green to the start of the next one's.
pub fn Timing.changeover_after(self, index: Size) -> Int {
  next_start = @periods.get(index + 1)?.start else @cycle
  next_start - @periods[index].end
}
