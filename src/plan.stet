// A signal plan as the engineer enters it: the length of its cycle, its stages in order, and the
// signals to stretch. Its times are never stored, but are worked out from the current geometry
// whenever they're needed.
import bytes { Bytes }
import ./clearance { Clearances }
import ./geometry { Geometry }
import ./names { Name }
import ./refusal { Refusal }
import ./split { Demand }
import ./timeline

const max_stages = 16
pub const longest_cycle = 600

pub type Cycle = Int where 1 <= it <= longest_cycle  // In seconds.

// A movement that has green in a stage, and how much of its traffic that stage has to carry.
pub data Flow { movement: Name, demand: Demand }

pub data Stage { name: Name, flows: List<Flow> } where not flows.is_empty()

pub type Plan {
  pub readonly cycle: Cycle,
  pub readonly stages: List<Stage> = [],
  pub readonly stretched: List<Name> = [],  // The signals that may use the changeovers.
}

pub Plan is Bytes, Equal

pub type Edit = set_cycle(Cycle) | set_stage(Stage) | remove_stage(Name) | set_stretched(List<Name>)

pub fn Plan.new(cycle: Cycle) -> Plan { Plan { cycle } }

pub fn Plan.with_cycle(self, cycle: Cycle) -> Plan { Plan { ..self, cycle } }

pub fn Plan.apply(edit self, change: Edit, layout: Geometry) {
  claim if succeeds { is_applied(change, old self, self) }

  match change {
    :set_cycle(cycle) => @cycle = cycle
    :set_stage(stage) => {
      check_stage(stage.name, stage.movements(), layout, clearance.derive(layout))
      @set_stage(stage)
    }
    :remove_stage(name) => {
      index =
        @stages.find_where(stage => stage.name == name) else fail Refusal.missing(:stage, name)
      _ = @stages.remove(index)
    }
    :set_stretched(movements) => {
      check_exist(movements, layout)
      @stretched = movements
    }
  }
}

// The edit was made, and the rest of the plan is as it was, in the same order.
pub spec fn is_applied(change: Edit, found: Plan?, after: Plan) -> Bool {
  stretched = if change is :set_stretched(named) { named } else { found?.stretched else [] }
  if after.stretched != stretched { return false }

  before = found
    else return change is :set_cycle(cycle) and after.cycle == cycle and after.stages.is_empty()
  was = before.stages
  match change {
    :set_cycle(cycle) => after.cycle == cycle and after.stages == was
    :set_stage(stage) => after.cycle == before.cycle
      and if was.find_where(other => other.name == stage.name) is some(i) {
        after.stages == was[..i] + [stage] + was[i + 1..]
      } else {
        after.stages == was + [stage]
      }
    :remove_stage(name) => after.cycle == before.cycle
      and was.find_where(stage => stage.name == name) is some(i)
      and after.stages == was[..i] + was[i + 1..]
    :set_stretched(_) => after.cycle == before.cycle and after.stages == was
  }
}

// A stage that's entered again keeps its place, and a new one goes last.
fn Plan.set_stage(edit self, stage: Stage) {
  if @stages.find_where(other => other.name == stage.name) is some(index) {
    @stages[index] = stage
    return
  }

  if @stages.size >= max_stages { fail Refusal.too_many(:stage, max_stages) }
  @stages.push(stage)
}

// A movement's traffic may be split between its stages.
pub fn Plan.demand_of(self, movement: Name) -> Int {
  @stages.sum(stage => stage.flows.sum(flow => if flow.movement == movement {
    Int(flow.demand)
  } else {
    0
  }))
}

pub fn Stage.movements(self) -> List<Name> {
  // The claims about timings call this too, so they wouldn't notice a mistake in it.
  claim every name: Name {
    result.has(name) == @flows.any(flow => flow.movement == name)
  }

  @flows.map(flow => flow.movement)
}

// A stage's movements run side by side, so the busiest one decides how much green it needs.
pub fn Stage.demand(self) -> Demand {
  claim @flows.all(flow => flow.demand <= result) and @flows.any(flow => flow.demand == result)

  @flows.max_by(flow => flow.demand)?.demand else panic("a stage has a flow")
}

// ## Checking a plan against its geometry

// Stages and lists are checked as they're entered, but the geometry may have changed since.
pub fn Plan.check_suits(self, layout: Geometry, clearances: Clearances) {
  claim succeeds == @suits(layout, clearances)
  claim never fails :cycle_too_short(_)

  check_complete(self, layout)
  check_stages(@stages, layout, clearances)
  check_exist(@stretched, layout)
}

// A movement that's in no stage would have red forever.
fn check_complete(entered: Plan, layout: Geometry) {
  claim succeeds == is_complete(entered, layout)

  if entered.stages.is_empty() { fail Refusal.no_stages }
  for name, _ in layout.movements {
    if not entered.stages.any(stage => stage.movements().has(name)) { fail Refusal.unserved(name) }
  }
}

fn check_stages(stages: [Stage], layout: Geometry, clearances: Clearances) {
  claim succeeds == can_all_be_green(stages, layout, clearances)
  claim never fails :cycle_too_short(_)

  for stage in stages {
    check_stage(stage.name, stage.movements(), layout, clearances)
  }
}

// Checks that a stage's movements exist, and can be green together.
fn check_stage(stage: Name, movements: [Name], layout: Geometry, clearances: Clearances) {
  claim succeeds == can_be_green(movements, layout, clearances)

  check_exist(movements, layout)
  for pair, _ in clearances {
    if movements.has(pair.0) and movements.has(pair.1) {
      fail Refusal.conflict(stage, pair.0, pair.1)
    }
  }
}

fn check_exist(movements: [Name], layout: Geometry) {
  claim succeeds == all_exist(movements, layout)
  claim never fails :cycle_too_short(_)

  for name in movements { _ = layout.movement(name) }
}

// ## The terms of the claims

// Every movement has a stage, every stage can be green, and no stretched movement is gone.
pub spec fn Plan.suits(self, layout: Geometry, clearances: Clearances) -> Bool {
  is_complete(self, layout)
    and can_all_be_green(@stages, layout, clearances)
    and all_exist(@stretched, layout)
}

spec fn is_complete(entered: Plan, layout: Geometry) -> Bool {
  not entered.stages.is_empty() and every name, _ in layout.movements {
    any i in 0..entered.stages.size { entered.stages[i].movements().has(name) }
  }
}

spec fn can_all_be_green(stages: [Stage], layout: Geometry, clearances: Clearances) -> Bool {
  every stage in stages { can_be_green(stage.movements(), layout, clearances) }
}

spec fn can_be_green(movements: [Name], layout: Geometry, clearances: Clearances) -> Bool {
  timeline.is_conflict_free(clearances, movements) and all_exist(movements, layout)
}

spec fn all_exist(movements: [Name], layout: Geometry) -> Bool {
  every name in movements { layout.movements.has(name) }
}
