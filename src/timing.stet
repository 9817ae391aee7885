// Works out when each of a plan's stages is green. `fill_cycle` chooses between plain and padded
// changeovers, and `build`, which most callers want, states the rules of a timing.
import ./clearance { Clearances }
import ./geometry { Geometry }
import ./lights { min_green }
import ./names { Name }
import ./plan { Cycle, Plan, Stage }
import ./refusal { Refusal }
import ./spacing { Leads }
import ./split
import ./timeline { can_follow, is_safe, Period }

part timing/changeovers, timing/repeating, timing/terms, proofs/timing

// One cycle, which begins with its first stage's green.
pub data Timing { cycle: Cycle, periods: List<Period> }

// The seconds from the end of a stage's green to the start of the next one's.
pub fn Timing.changeover_after(self, index: Size) -> Int {
  next_start = @periods.get(index + 1)?.start else @cycle
  next_start - @periods[index].end
}

// ## Choosing the changeovers

// Padded changeovers fit if any do, so they decide whether there's a timing. Plain ones leave more
// green, and take their place wherever that's safe.
pub fn fill_cycle(entered: Plan, leads: Leads, clearances: ProofOnly<Clearances>) -> Timing {
  proved require are_checked_leads(leads, entered.stages, clearances)
  claim succeeds == is_long_enough(entered.cycle, entered.stages, clearances)
  claim succeeds == (spacing.earliest_starts(leads, entered.cycle) is not none)
  claim if fails :cycle_too_short(shortest) { is_shortest(shortest, entered.stages, clearances) }
  claim if succeeds {
    result.cycle == entered.cycle and is_shared_out(result.periods, entered)
  }

  claim if succeeds { can_repeat(clearances, result.periods, result.cycle) }
  claim if succeeds { is_plain_if_possible(result.periods, entered, clearances) }
  claim if succeeds { is_no_worse_than_padded(result.periods, entered, clearances) }
  claim if succeeds and not has_plain_changeovers(result.periods, result.cycle, clearances) {
    has_padded_changeovers(result.periods, entered, clearances)
  }

  padded = with_padded_changeovers(entered, leads, clearances)
  periods = with_plain_changeovers(entered, leads, clearances)
    else return Timing { cycle: entered.cycle, periods: padded }

  proof plain_has_most_green(periods, padded, entered.stages, clearances, entered.cycle)
  Timing { cycle: entered.cycle, periods }
}

// ## The rules of a timing

pub fn build(entered: Plan, layout: Geometry, clearances: Clearances) -> Timing {
  claim if succeeds {
    result.cycle == entered.cycle and can_repeat(clearances, result.periods, result.cycle)
  }

  claim if succeeds { follows_stages(result.periods, entered.stages) }
  claim if succeeds {
    every period in result.periods { period.stretched == entered.stretched }
  }

  claim if succeeds { timeline.has_only(result.periods, layout.movements.keys()) }

  // If there's a safe way to divide the cycle by demand with plain changeovers, that's the timing.
  claim if succeeds { is_plain_if_possible(result.periods, entered, clearances) }

  // The plan fills its cycle, with changeovers of one kind or the other.
  claim if succeeds and not has_plain_changeovers(result.periods, result.cycle, clearances) {
    has_padded_changeovers(result.periods, entered, clearances)
  }

  // Whichever it has, no stage has less green than with padded ones.
  claim if succeeds { is_no_worse_than_padded(result.periods, entered, clearances) }

  claim if succeeds { is_divided_by_demand(result.periods, entered.stages) }

  // A plan is refused only if it doesn't suit the geometry, or there's no safe way at all to run
  // its stages in its cycle. Then the engineer is told the shortest cycle that has one.
  claim succeeds
    == (entered.suits(layout, clearances)
      and is_long_enough(entered.cycle, entered.stages, clearances))
  claim if fails :cycle_too_short(shortest) { is_shortest(shortest, entered.stages, clearances) }

  // Every stage has at least the shortest green, inside the cycle.
  claim if succeeds {
    every period in result.periods {
      period.start >= 0 and period.end <= result.cycle and period.green() >= min_green
    }
  }

  // A busier stage never has less green than a quieter one.
  claim if succeeds {
    result.periods.size == entered.stages.size and every i, period in result.periods {
      every j, other in result.periods {
        if entered.stages[i].demand() > entered.stages[j].demand() {
          period.green() >= other.green()
        }
      }
    }
  }

  // No movement is left at red.
  claim if succeeds {
    every name, _ in layout.movements {
      any period in result.periods { period.movements.has(name) }
    }
  }

  times = fill_cycle(entered, checked_leads(entered, layout, clearances), proof_only(clearances))
  proof has_only_known_movements(times.periods, entered, layout, clearances)
  times
}

// ## What a plan needs at any cycle

// This is the slow part of a timing, and is the same for any cycle.
pub fn checked_leads(entered: Plan, layout: Geometry, clearances: Clearances) -> Leads {
  claim succeeds == entered.suits(layout, clearances)
  claim never fails :cycle_too_short(_)
  claim if succeeds {
    result == leads_between(entered.stages, clearances)
      and are_checked_leads(result, entered.stages, clearances)
  }

  entered.check_suits(layout, clearances)
  leads_between(entered.stages, clearances)
}

fn leads_between(stages: [Stage], clearances: Clearances) -> Leads {
  claim are_leads(result, stages, clearances)

  movements = stages.map(stage => stage.movements())
  movements.map(ending => {
    movements.map(starting => min_green + timeline.longest_clearance(clearances, ending, starting))
  })
}
