// The terms in which the claims about timings are stated. None of this runs.
part of timing

// ## Safe ways to run the stages

// The cycle is safe, and it's safe to start it again as soon as it ends.
pub spec fn can_repeat(clearances: Clearances, periods: [Period], cycle: Int) -> Bool {
  is_safe(clearances, periods) and can_follow(clearances, periods, periods, cycle)
}

// The periods are one of the safe ways to run these stages, in a cycle of this length.
spec fn can_run(periods: [Period], stages: [Stage], clearances: Clearances, cycle: Int) -> Bool {
  follows_stages(periods, stages)
    and can_repeat(clearances, periods, cycle)
    and every period in periods { period.end - period.start >= min_green }
}

// There's a period for each stage, in order, and the first begins at second 0.
spec fn follows_stages(periods: [Period], stages: [Stage]) -> Bool {
  periods.size == stages.size and every i, period in periods {
    periods[0].start == 0
      and period.start >= 0
      and period.stage == stages[i].name
      and period.movements == stages[i].movements()
  }
}

spec fn is_long_enough(cycle: Int, stages: [Stage], clearances: Clearances) -> Bool {
  any periods: List<Period> { can_run(periods, stages, clearances, cycle) }
}

spec fn is_shortest(cycle: Int, stages: [Stage], clearances: Clearances) -> Bool {
  is_long_enough(cycle, stages, clearances) and not is_long_enough(cycle - 1, stages, clearances)
}

// ## Changeovers

pub spec fn are_checked_leads(leads: Leads, stages: [Stage], clearances: Clearances) -> Bool {
  stages.size > 0
    and are_leads(leads, stages, clearances)
    and every stage in stages { timeline.is_conflict_free(clearances, stage.movements()) }
}

spec fn are_leads(leads: Leads, stages: [Stage], clearances: Clearances) -> Bool {
  leads.size == stages.size and every i in 0..stages.size {
    leads[i].size == stages.size and every j in 0..stages.size {
      leads[i][j]
        == min_green
          + timeline.longest_clearance(clearances, stages[i].movements(), stages[j].movements())
    }
  }
}

spec fn is_plain_run(
  periods: [Period],
  stages: [Stage],
  clearances: Clearances,
  cycle: Int,
) -> Bool {
  can_run(periods, stages, clearances, cycle)
    and has_plain_changeovers(periods, cycle, clearances)
    and is_divided_by_demand(periods, stages)
}

// Each changeover lasts just the longest clearance time from its stage to the next.
spec fn has_plain_changeovers(periods: [Period], cycle: Int, clearances: Clearances) -> Bool {
  last = periods.last() else return false
  cycle - last.end == timeline.longest_clearance(clearances, last.movements, periods[0].movements)
    and every i in 1..periods.size {
      periods[i].start - periods[i - 1].end
        == timeline.longest_clearance(clearances, periods[i - 1].movements, periods[i].movements)
    }
}

// If there's a safe way to divide the cycle by demand with plain changeovers, these are its times.
spec fn is_plain_if_possible(periods: [Period], entered: Plan, clearances: Clearances) -> Bool {
  every plain: List<Period> {
    if is_plain_run(plain, entered.stages, clearances, entered.cycle) {
      have_same_times(periods, plain)
    }
  }
}

// Each changeover is as short as it is between the shortest greens, when each of those starts as
// early as it can. That includes the changeover that ends the cycle.
spec fn has_padded_changeovers(periods: [Period], entered: Plan, clearances: Clearances) -> Bool {
  leads = leads_between(entered.stages, clearances)
  are_checked_leads(leads, entered.stages, clearances)
    and tightest(
      entered.stages,
      entered.stretched,
      entered.cycle,
      leads,
      proof_only(clearances),
    ) returns tight
    and have_same_changeovers(
      periods,
      entered.cycle,
      tight,
      timeline.least_delay(clearances, tight, tight),
    )
}

spec fn have_same_changeovers(a: [Period], a_cycle: Int, b: [Period], b_cycle: Int) -> Bool {
  0 < a.size == b.size
    and a_cycle - a[a.size - 1].end == b_cycle - b[b.size - 1].end
    and every i in 1..a.size { a[i].start - a[i - 1].end == b[i].start - b[i - 1].end }
}

// ## Greens

// The periods are the plan's stages, with its stretch list and their shares of green.
spec fn is_shared_out(periods: [Period], entered: Plan) -> Bool {
  follows_stages(periods, entered.stages)
    and is_divided_by_demand(periods, entered.stages)
    and every period in periods {
      period.stretched == entered.stretched and period.end - period.start >= min_green
    }
}

spec fn is_divided_by_demand(periods: [Period], stages: [Stage]) -> Bool {
  split.is_by_demand(stages.map(stage => stage.demand()), periods.map(it => it.end - it.start))
}

// No stage has less green than it would with padded changeovers.
spec fn is_no_worse_than_padded(periods: [Period], entered: Plan, clearances: Clearances) -> Bool {
  leads = leads_between(entered.stages, clearances)
  are_checked_leads(leads, entered.stages, clearances)
    and with_padded_changeovers(entered, leads, proof_only(clearances)) returns padded
    and has_no_longer_greens(padded, periods)
}

spec fn have_same_times(a: [Period], b: [Period]) -> Bool {
  a.size == b.size and every i in 0..a.size { a[i].start == b[i].start and a[i].end == b[i].end }
}

spec fn has_no_longer_greens(a: [Period], b: [Period]) -> Bool {
  a.size == b.size and every i in 0..a.size { a[i].end - a[i].start <= b[i].end - b[i].start }
}

// ## One cycle after another

// From its period at `index`, a timeline runs through a cycle that begins at second `start`.
pub spec fn runs_at(periods: [Period], index: Int, cycle: [Period], start: Int) -> Bool {
  0 <= index <= periods.size - cycle.size and every i in 0..cycle.size {
    timeline.is_moved(periods[index + i], cycle[i], start, start)
  }
}

spec fn is_periodic(periods: [Period], stages: Int, cycle: Int) -> Bool {
  stages >= 0 and every i in stages..periods.size {
    timeline.is_moved(periods[i], periods[i - stages], cycle, cycle)
  }
}
