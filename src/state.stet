// The stored data, which all connections share.
import server/saved_state
import server/store
import ./junction { Junction }
import ./names { Name }
import ./refusal { Refusal }

const max_junctions = 10_000

pub type State {
  pub readonly junctions: store.Table<Name, Junction> = store.Table(max_rows: max_junctions),
}

pub State is store.Tables

pub State is saved_state.Stored {
  // No rule spans two junctions, so each is a claim on the type that it's about.
  fn rules(_before: State, _after: State, edit _tx: saved_state.Tx) {}
}

pub const database = saved_state.Database<State>.new()

pub fn State.new() -> State { State {} }

pub fn State.create_junction(edit self, name: Name) {
  if @junctions.has(name) { fail Refusal.exists(name) }
  if @junctions.size() >= max_junctions { fail Refusal.too_many(:junction, max_junctions) }
  @junctions.insert(name, Junction())
}

pub fn State.junction(self, name: Name) -> Junction {
  @junctions.get(name) else fail Refusal.missing(:junction, name)
}

pub fn State.junction_to_edit(edit self, name: Name) -> edit Junction fails Refusal {
  edit found = @junctions.get_to_edit(name) else fail Refusal.missing(:junction, name)
  found
}
