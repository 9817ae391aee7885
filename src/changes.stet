// The commands that write. Each edits a draft of the State, which is discarded if it's refused.
import ./protocol { Change }
import ./state { State }

pub fn apply(edit state: State, change: Change) {
  match change {
    :create(junction) => state.create_junction(junction)
    :geometry(junction, step) => state.edit_junction(junction, site => site.edit_geometry(step))
    :plan(id, step) => state.edit_junction(id.junction, site => site.edit_plan(id.plan, step))
    :approve(id, revision) =>
      state.edit_junction(id.junction, site => site.approve(id.plan, revision))
    :discard(id) => state.edit_junction(id.junction, site => site.discard_plan(id.plan))
  }
}
