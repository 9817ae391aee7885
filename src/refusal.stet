// Why a command is refused. A refused command changes nothing that's saved.
import ./names { Name }

pub type Thing = junction

pub type Refusal =
  | usage(form: Text)
  | invalid(expected: Text)
  | missing(thing: Thing, name: Name)
  | exists(junction: Name)
  | too_many(thing: Thing, limit: Int)

// Returns a code for scripts, a colon, and an explanation for people.
pub fn Refusal.message(self) -> Text {
  match self {
    :usage(form) => "usage: {form}"
    :invalid(expected) => "invalid: expected {expected}"
    :missing(thing, name) => "missing: there is no {thing.name} {name}"
    :exists(junction) => "exists: there is already a junction {junction}"
    :too_many(thing, limit) => "too-many: the limit is {limit} {thing.name}s"
  }
}
