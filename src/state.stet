// The stored data, which all connections share.
import server/saved_state
import server/store
import ./junction { Junction }
import ./names { Name }
import ./refusal { Refusal }

const max_junctions = 10_000

pub type State {
  pub readonly junctions: store.Table<Name, Junction> = store.Table(max_rows: max_junctions),
}

pub State is store.Tables

pub State is saved_state.Stored {
  // These are proved of every command, and checked again before each change is saved.
  fn rules(before: State, after: State, edit tx: saved_state.Tx) {
    junctions = after.junctions

    none_removed = junctions.all_changes(before.junctions, (_, _, now) => now is not none)
    kept_none_removed = tx.keeps_rule("no junction is removed", none_removed)
    proved require kept_none_removed

    only_one = junctions.all_changes(before.junctions, (name, _, _) => {
      junctions.all_changes(before.junctions, (other, _, _) => other == name)
    })

    kept_only_one = tx.keeps_rule("a command changes only one junction", only_one)
    proved require kept_only_one

    // This also stops a junction from being replaced by an empty one, or by an earlier copy.
    revised = junctions.all_changes(before.junctions, (_, was, now) => {
      later = now else return true
      junction.can_become(was else Junction(), later)
    })

    kept_revised = tx.keeps_rule("an edit makes a new revision, which isn't approved", revised)
    proved require kept_revised
  }
}

pub const database = saved_state.Database<State>.new()

pub fn State.new() -> State { State {} }

pub fn State.create_junction(edit self, name: Name) {
  if @junctions.has(name) { fail Refusal.exists(name) }
  if @junctions.size() >= max_junctions { fail Refusal.too_many(:junction, max_junctions) }
  @junctions.insert(name, Junction())
}

pub fn State.junction(self, name: Name) -> Junction {
  @junctions.get(name) else fail Refusal.missing(:junction, name)
}

pub fn State.edit_junction(edit self, name: Name, change: fn(edit Junction) fails Refusal) {
  if not @junctions.update(name, change) { fail Refusal.missing(:junction, name) }
}
