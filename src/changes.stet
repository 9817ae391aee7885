// The commands that write. Each edits a draft of the State, which is discarded if it's refused.
import ./protocol { Change }
import ./state { State }

pub fn apply(edit state: State, change: Change) {
  match change {
    :create(junction) => state.create_junction(junction)
    :geometry(junction, step) => state.junction_to_edit(junction).edit_geometry(step)
    :plan(id, step) => state.junction_to_edit(id.junction).edit_plan(id.plan, step)
    :approve(id, revision) => state.junction_to_edit(id.junction).approve(id.plan, revision)
    :discard(id) => state.junction_to_edit(id.junction).discard_plan(id.plan)
  }
}
