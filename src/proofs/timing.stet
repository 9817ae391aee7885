// The lemmas that the timings' claims are proved by.
part of timing

// ## From a plan to its periods and leads

proof fn has_only_known_movements(
  periods: [Period],
  entered: Plan,
  layout: Geometry,
  clearances: Clearances,
) {
  require entered.suits(layout, clearances), follows_stages(periods, entered.stages)
  claim timeline.has_only(periods, layout.movements.keys())
}

proof fn runs_keep_leads(stages: [Stage], clearances: Clearances, leads: Leads, cycle: Int) {
  require are_leads(leads, stages, clearances), stages.size > 0
  claim every periods: List<Period> {
    if can_run(periods, stages, clearances, cycle) {
      spacing.fits(leads, periods.map(period => period.start), cycle)
    }
  }
}

pub proof fn needs_shortest_cycle(
  entered: Plan,
  layout: Geometry,
  clearances: Clearances,
  leads: Leads,
) {
  require are_checked_leads(leads, entered.stages, clearances)
  claim if build(entered, layout, clearances) succeeds {
    entered.cycle >= spacing.shortest_cycle(leads)
  }

  runs_keep_leads(entered.stages, clearances, leads, entered.cycle)
  prove every starts: List<Int> {
    if spacing.fits(leads, starts, entered.cycle)
        and entered.cycle < spacing.shortest_cycle(leads) {
      spacing.fits(leads, starts, spacing.shortest_cycle(leads) - 1)
    }
  }
}

// ## Two ways to run the same stages

spec fn has_no_longer_gaps(a: [Period], b: [Period]) -> Bool {
  0 < a.size == b.size
    and a[0].start == b[0].start
    and every i in 1..a.size { a[i].start - a[i - 1].end <= b[i].start - b[i - 1].end }
}

// With nothing longer than in `b`, a second that `a` gains is never lost again.
proof fn stays_ahead(a: [Period], b: [Period], index: Int) {
  require has_no_longer_gaps(a, b), has_no_longer_greens(a, b), 0 <= index < a.size
  claim a[index].start <= b[index].start
  claim every i in 0..index + 1 {
    b[index].end - a[index].end >= (b[i].end - b[i].start) - (a[i].end - a[i].start)
  }

  if index > 0 { stays_ahead(a, b, index - 1) }
}

// What the changeovers don't take goes to the stages, and takes no second from any of them.
proof fn short_gaps_leave_more_green(a: [Period], b: [Period], stages: [Stage]) {
  require has_no_longer_gaps(a, b), a[a.size - 1].end >= b[b.size - 1].end
  require is_divided_by_demand(a, stages), is_divided_by_demand(b, stages)
  claim has_no_longer_greens(b, a)

  split.shares_grow_together(
    stages.map(stage => stage.demand()),
    a.map(it => it.end - it.start),
    b.map(it => it.end - it.start),
  )
  if has_no_longer_greens(a, b) { stays_ahead(a, b, a.size - 1) }
}

proof fn changeovers_decide_times(a: [Period], b: [Period], stages: [Stage], cycle: Int) {
  require have_same_changeovers(a, cycle, b, cycle), a[0].start == b[0].start
  require is_divided_by_demand(a, stages), is_divided_by_demand(b, stages)
  claim have_same_times(a, b)

  short_gaps_leave_more_green(a, b, stages)
  short_gaps_leave_more_green(b, a, stages)
}

// No safe changeover is shorter than a plain one.
proof fn plain_has_most_green(
  plain: [Period],
  other: [Period],
  stages: [Stage],
  clearances: Clearances,
  cycle: Int,
) {
  require is_plain_run(plain, stages, clearances, cycle)
  require can_run(other, stages, clearances, cycle), is_divided_by_demand(other, stages)
  claim has_no_longer_greens(other, plain)

  short_gaps_leave_more_green(plain, other, stages)
}
