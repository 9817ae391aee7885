// Why a command gets an ERR. It has changed nothing that's saved, unless it's `unconfirmed`.
import ./names { Name }

pub type Thing = junction | movement | crossing | plan | stage

pub type Refusal =
  | usage(form: Text)
  | invalid(expected: Text)
  | wrong_mode(needed: Text)
  | missing(thing: Thing, name: Name)
  | exists(junction: Name)
  | too_many(thing: Thing, limit: Int)
  | not_crossing(first: Name, second: Name)
  | not_agreed(ending: Name, starting: Name)
  | off_path(movement: Name)
  | no_cycle(plan: Name)
  | conflict(stage: Name, first: Name, second: Name)
  | no_stages
  | unserved(movement: Name)
  | cycle_too_short(shortest: Int)
  | overloaded(longest: Int, percent: Int)
  | stale(plan: Name, revision: Int)
  | in_plan(plan: Name, reason: Refusal)
  | not_saved
  | unconfirmed
  | halted(Halt)

// The command that halted a connection, and why it was refused.
pub data Halt { command: Text, reason: Refusal }

// Returns a code for scripts, a colon, and an explanation for people.
pub fn Refusal.message(self) -> Text {
  match self {
    :usage(form) => "usage: {form}"
    :invalid(expected) => "invalid: expected {expected}"
    :wrong_mode(needed) => "mode: enter {needed} mode first"
    :missing(thing, name) => "missing: there is no {thing.name} {name}"
    :exists(junction) => "exists: there is already a junction {junction}"
    :too_many(thing, limit) => "too-many: the limit is {limit} {thing.name}s"
    :not_crossing(first, second) => "missing: {first} and {second} don't cross"
    :not_agreed(ending, starting) => "missing: there is no agreed time from {ending} to {starting}"
    :off_path(movement) => "off-path: a crossing point would lie beyond the far kerb of {movement}"
    :no_cycle(plan) => "missing: there is no plan {plan}; set its cycle to create it"
    :conflict(stage, a, b) => "conflict: {a} and {b} cross, but are both in stage {stage}"
    :no_stages => "incomplete: the plan has no stages"
    :unserved(movement) => "incomplete: {movement} is in no stage"
    :cycle_too_short(least) => "cycle-too-short: these stages need a cycle of at least {least} s"
    :overloaded(longest, percent) =>
      "overloaded: no cycle of up to {longest} s has a timing with every load at {percent}% or less"
    :stale(plan, revision) => "stale: plan {plan} isn't at revision {revision}; look at it again"
    :in_plan(plan, reason) => "{reason.message()} (plan {plan})"
    :not_saved => "not-saved: the change couldn't be stored"
    :unconfirmed => "unconfirmed: the change may or may not have been stored"
    :halted(halt) =>
      "halted: {halt.command} failed with {halt.reason.message()}; type resume to go on"
  }
}
