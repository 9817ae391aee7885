// The commands that write. Each edits a draft of the State, which is discarded if it's refused.
import ./command_text
import ./geometry
import ./junction { differs_only_in_plan, is_plan_edited, Junction }
import ./names { Name }
import ./protocol { Change }
import ./state { State }

// Returns the lines to print once the change is saved. They come from the same draft, so no other
// engineer's edit can get in between.
pub fn apply(edit state: State, change: Change) -> List<Text> {
  // The store's rules can't see the command, so these tie what's saved to what was asked for.
  claim if fails { identical(state, old state) }
  claim state.junctions.differs_only_at(old state.junctions, junction_of(change))
  claim if succeeds {
    state.junctions.row(junction_of(change)) is some(after)
      and is_applied(change, (old state).junctions.row(junction_of(change)), after)
  }

  claim if change is :approve(id, revision) {
    succeeds
      == ((old state).junctions.row(id.junction) is some(site)
        and site.can_approve(id.plan, revision))
  }

  var printed = List<Text>()
  match change {
    :create(junction) => state.create_junction(junction)
    :geometry(junction, step) => state.edit_junction(junction, site => {
      before = site.edit_geometry(step)
      printed = command_text.removed_by(step, before, site.geometry)
    })
    :plan(id, step) => state.edit_junction(id.junction, site => site.edit_plan(id.plan, step))
    :approve(id, revision) =>
      state.edit_junction(id.junction, site => site.approve(id.plan, revision))
    :discard(id) => state.edit_junction(id.junction, site => site.discard_plan(id.plan))
  }

  printed
}

spec fn junction_of(change: Change) -> Name {
  match change {
    :create(name) | :geometry(name, _) => name
    :plan(id, _) | :approve(id, _) | :discard(id) => id.junction
  }
}

// What an accepted command has done to its junction.
spec fn is_applied(change: Change, found: Junction?, after: Junction) -> Bool {
  before = found
    else return change is :create(_)
      and after.geometry.movements.is_empty()
      and after.plans.is_empty()
  match change {
    :create(_) => false  // It never replaces a junction.
    :geometry(_, step) => geometry.is_applied(step, before.geometry, after.geometry)
      and if after.geometry == before.geometry {
        after.plans == before.plans
      } else {
        every _, revision in after.plans { revision.approval is none }
      }
    :plan(id, step) => differs_only_in_plan(before, after, id.plan)
      and is_plan_edited(step, before, after, id.plan)
      and (after.plans == before.plans or after.plans.get(id.plan)?.approval is none)
    :approve(id, _) => differs_only_in_plan(before, after, id.plan) and after.is_approved(id.plan)
    :discard(id) => differs_only_in_plan(before, after, id.plan) and not after.plans.has(id.plan)
  }
}
