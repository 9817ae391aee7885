// The two ways to lay out a cycle. Each first places the shortest greens, with its own changeovers
// between them, and then lengthens those greens by demand.
part of timing

// ## Plain changeovers

// Each changeover only waits for the stage just before it. Returns none if that doesn't fit, or if
// the greens in between are too short for a clearance time that spans them.
fn with_plain_changeovers(
  entered: Plan,
  leads: Leads,
  clearances: ProofOnly<Clearances>,
) -> List<Period>? {
  proved require are_checked_leads(leads, entered.stages, clearances)
  claim if result is some(periods) {
    is_plain_run(periods, entered.stages, clearances, entered.cycle)
      and is_shared_out(periods, entered)
  }

  claim every plain: List<Period> {
    if is_plain_run(plain, entered.stages, clearances, entered.cycle) {
      result is some(periods) and have_same_times(periods, plain)
    }
  }

  last = leads.size - 1
  var starts: List<Int> = [0]
  for stage in 0..last {
    invariant starts.size == stage + 1 and starts[0] == 0
    invariant every i in 0..starts.size { 0 <= starts[i] <= starts[stage] }
    invariant every i in 1..starts.size { starts[i] == starts[i - 1] + leads[i - 1][i] }
    invariant every plain: List<Period> {
      if can_run(plain, entered.stages, clearances, entered.cycle) {
        starts[stage] <= plain[stage].start
      }
    }

    starts.push(starts[stage] + leads[stage][stage + 1])
  }

  tight_cycle = starts[last] + leads[last][0]
  if tight_cycle > entered.cycle { return none }

  tight = shortest_greens(entered.stages, entered.stretched, starts)
  periods = share_out(entered, tight, tight_cycle, clearances)
  prove has_plain_changeovers(periods, entered.cycle, clearances)
  prove every plain: List<Period> {
    if is_plain_run(plain, entered.stages, clearances, entered.cycle) {
      have_same_times(periods, plain) and can_repeat(clearances, periods, entered.cycle)
    }
  } by {
    changeovers_decide_times(periods, plain, entered.stages, entered.cycle)
  }

  if clears_in_time(entered, periods, leads, clearances) { periods } else { none }
}

// Whether each stage has cleared by the next start of every other, in this cycle or the next.
fn clears_in_time(
  entered: Plan,
  periods: [Period],
  leads: Leads,
  clearances: ProofOnly<Clearances>,
) -> Bool {
  proved require are_checked_leads(leads, entered.stages, clearances)
  proved require is_shared_out(periods, entered)
  claim result == can_repeat(clearances, periods, entered.cycle)

  for i, ending in periods {
    invariant every done in 0..i {
      every j in 0..periods.size {
        timeline.are_apart(
          clearances,
          periods[done],
          periods[j],
          if j > done { 0 } else { entered.cycle },
        )
      }
    }

    for j, starting in periods {
      invariant every done in 0..j {
        timeline.are_apart(
          clearances,
          ending,
          periods[done],
          if done > i { 0 } else { entered.cycle },
        )
      }

      next_start = starting.start + if j > i { 0 } else { entered.cycle }
      if next_start - ending.end < leads[i][j] - min_green { return false }
    }
  }

  true
}

// ## Padded changeovers

// The changeovers are long enough even between the shortest greens. Lengthening those greens can
// only move two crossing movements further apart.
fn with_padded_changeovers(
  entered: Plan,
  leads: Leads,
  clearances: ProofOnly<Clearances>,
) -> List<Period> {
  proved require are_checked_leads(leads, entered.stages, clearances)
  claim succeeds == is_long_enough(entered.cycle, entered.stages, clearances)
  claim succeeds == (spacing.earliest_starts(leads, entered.cycle) is not none)
  claim if fails :cycle_too_short(shortest) { is_shortest(shortest, entered.stages, clearances) }
  claim if succeeds {
    can_run(result, entered.stages, clearances, entered.cycle) and is_shared_out(result, entered)
  }

  claim if succeeds { has_padded_changeovers(result, entered, clearances) }

  tight = tightest(entered.stages, entered.stretched, entered.cycle, leads, clearances)
  tight_cycle = spacing.cycle_for(leads, tight.map(period => period.start))
  prove tight_cycle == timeline.least_delay(clearances, tight, tight)
  share_out(entered, tight, tight_cycle, clearances)
}

// Gives each stage the shortest green, as early as it can be in a cycle of this length.
fn tightest(
  stages: [Stage],
  stretched: [Name],
  cycle: Cycle,
  leads: Leads,
  clearances: ProofOnly<Clearances>,
) -> List<Period> {
  proved require are_checked_leads(leads, stages, clearances)
  claim if succeeds { can_run(result, stages, clearances, cycle) }
  claim if succeeds {
    every period in result {
      period.end - period.start == min_green and period.stretched == stretched
    }
  }

  claim every other: List<Period> {
    if can_run(other, stages, clearances, cycle) {
      succeeds and every i in 0..stages.size { result[i].start <= other[i].start }
    }
  }

  claim if fails :cycle_too_short(shortest) { is_shortest(shortest, stages, clearances) }

  proof runs_keep_leads(stages, clearances, leads, cycle)
  starts = spacing.earliest_starts(leads, cycle) else {
    shortest = spacing.shortest_cycle(leads)
    proof runs_keep_leads(stages, clearances, leads, shortest - 1)
    prove every other: List<Int> {
      if spacing.fits(leads, other, shortest) {
        can_run(shortest_greens(stages, stretched, other), stages, clearances, shortest)
      }
    }

    fail Refusal.cycle_too_short(shortest)
  }

  shortest_greens(stages, stretched, starts)
}

// ## What both do with their greens

fn shortest_greens(stages: [Stage], stretched: [Name], starts: [Int]) -> List<Period> {
  proved require starts.size == stages.size
  proved require every start in starts { start + min_green <= Int.max_value() }
  claim never panics

  List.filled_by(stages.size, i => Period {
    stage: stages[i].name,
    movements: stages[i].movements(),
    stretched,
    start: starts[i],
    end: starts[i] + min_green,
  })
}

// Lengthens the shortest greens by demand, until they fill the plan's cycle.
fn share_out(
  entered: Plan,
  tight: [Period],
  tight_cycle: Int,
  clearances: ProofOnly<Clearances>,
) -> List<Period> {
  proved require follows_stages(tight, entered.stages), not tight.is_empty()
  proved require every period in tight {
    period.end - period.start == min_green and period.stretched == entered.stretched
  }

  claim is_shared_out(result, entered)
  claim have_same_changeovers(result, entered.cycle, tight, tight_cycle)
  claim if can_repeat(clearances, tight, tight_cycle) {
    can_repeat(clearances, result, entered.cycle)
  }

  var periods = copy tight
  greens = split.divide(entered.stages.map(stage => stage.demand()), entered.cycle - tight_cycle)
  for index, green in greens {
    invariant if can_repeat(clearances, tight, tight_cycle) {
      can_repeat(clearances, periods, tight_cycle + greens[..index].sum() - index * min_green)
    }

    invariant have_same_changeovers(
      periods,
      tight_cycle + greens[..index].sum() - index * min_green,
      tight,
      tight_cycle,
    )
    invariant every i, period in periods {
      period.end - period.start == if i < index { greens[i] } else { min_green }
    }

    periods = timeline.lengthen(periods, index, green - min_green)
  }

  prove periods.map(it => it.end - it.start) == greens
  periods
}
