// The commands that write. Each edits a draft of the State, which is discarded if it's refused.
import ./protocol { Change }
import ./state { State }

pub fn apply(edit state: State, change: Change) {
  match change {
    :create(junction) => state.create_junction(junction)
  }
}
