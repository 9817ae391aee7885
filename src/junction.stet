// One junction: its geometry, its plans, and which of those are approved.
import bytes { Bytes }
import server/store
import ./chart
import ./clearance
import ./fingerprint { Fingerprint }
import ./geometry { Geometry }
import ./names { Name }
import ./plan { Plan }
import ./refusal { Refusal }
import ./timing

const max_plans = 32

// A plan gets a new revision, which isn't approved, whenever it or the geometry changes.
// `approval` may have been given under a build with other times, so ask `Junction.is_approved`.
pub data Revision { number: Int, plan: Plan, approval: Fingerprint? = none }

// An approval that was saved without its times can't be checked, so it's dropped as it's read.
pub Revision is Bytes { removed = ["is_approved"] }

pub type Junction {
  pub readonly geometry: Geometry = Geometry(),
  pub readonly plans: Map<Name, Revision> = Map(),
  pub readonly last_revision: Int = 0,
}
  claim every _, revision in @plans { revision.number <= @last_revision }

  // A revision's number is never used again for another plan or geometry, and an approval never
  // outlives a change to either.
  claim every method {
    @last_revision >= old @last_revision and every name, revision in @plans {
      is_unchanged(old self, self, name)
        or (revision.number > old @last_revision and revision.approval is none)
    }
  }

  claim every method { can_become(old self, self) }

  // Nothing else approves a plan.
  claim every method except [approve] {
    every name, revision in @plans {
      revision.approval is none or revision.approval == (old @plans).get(name)?.approval
    }
  }

pub Junction is store.Row, Equal

// Whether `after` may be saved in place of `before`. The claims above only cover a Junction's own
// methods, so the store asks this of whatever is put in a junction's row.
pub fn can_become(before: Junction, after: Junction) -> Bool {
  same_geometry = after.geometry == before.geometry
  if after.last_revision < before.last_revision { return false }
  if after.last_revision == before.last_revision and not same_geometry { return false }

  every name, now in after.plans {
    (now.number > before.last_revision and now.approval is none)
      or (same_geometry
        and before.plans.get(name) is some(was)
        and was.number == now.number
        and was.plan == now.plan)
  }
}

spec fn is_unchanged(before: Junction, after: Junction, name: Name) -> Bool {
  identical(before.geometry, after.geometry)
    and before.plans.get(name) is some(was)
    and after.plans.get(name) is some(now)
    and was.number == now.number
    and identical(was.plan, now.plan)
}

pub spec fn differs_only_in_plan(before: Junction, after: Junction, name: Name) -> Bool {
  identical(before.geometry, after.geometry) and every other: Name {
    other == name or after.plans.get(other) == before.plans.get(other)
  }
}

pub spec fn is_plan_edited(
  change: plan.Edit,
  before: Junction,
  after: Junction,
  name: Name,
) -> Bool {
  after.plans.get(name) is some(now)
    and plan.is_applied(change, before.plans.get(name)?.plan, now.plan)
}

// The plan is still at the revision that was reviewed, and has a timing on this geometry.
pub spec fn Junction.can_approve(self, name: Name, reviewed: Int) -> Bool {
  @plans.get(name) is some(current)
    and current.number == reviewed
    and timing.build(current.plan, @geometry, clearance.derive(@geometry)) succeeds
}

pub fn Junction.new() -> Junction { Junction {} }

pub fn Junction.revision(self, name: Name) -> Revision {
  @plans.get(name) else fail Refusal.missing(:plan, name)
}

pub fn Junction.plan(self, name: Name) -> Plan { @revision(name).plan }

pub fn Junction.is_approved(self, name: Name) -> Bool {
  claim result
    == (@plans.get(name) is some(current)
      and chart.of_cycle(@geometry, current.plan) returns drawn
      and current.approval == fingerprint.of_times(drawn.rows, clearance.derive(@geometry)))

  revision = @plans.get(name) else return false
  approved = revision.approval else return false
  now = fingerprint.of_plan(@geometry, revision.plan) catch Refusal(_) { return false }
  now == approved
}

// A plan has to serve every movement, so each one depends on all of the geometry. Returns the
// geometry as it was before.
pub fn Junction.edit_geometry(edit self, change: geometry.Edit) -> Geometry {
  claim if succeeds { geometry.is_applied(change, old @geometry, @geometry) }
  claim every name: Name { @plans.get(name)?.plan == (old @plans).get(name)?.plan }

  var edited = copy @geometry
  edited.apply(change)
  if edited == @geometry { return edited }

  @last_revision += 1
  for _, edit revision in @plans {
    revision.number = @last_revision
    revision.approval = none
  }

  replace(edit @geometry, edited)
}

pub fn Junction.edit_plan(edit self, name: Name, change: plan.Edit) {
  claim differs_only_in_plan(old self, self, name)
  claim if succeeds { is_plan_edited(change, old self, self, name) }

  current = @plans.get(name)?.plan
  var edited = current else @new_plan(name, change)
  edited.apply(change, @geometry)
  if edited == current { return }

  @last_revision += 1
  @plans[name] = Revision { number: @last_revision, plan: edited }
}

// Setting the cycle of a plan that doesn't exist creates it.
fn Junction.new_plan(self, name: Name, change: plan.Edit) -> Plan {
  :set_cycle(cycle) = change else fail Refusal.no_cycle(name)
  if @plans.size >= max_plans { fail Refusal.too_many(:plan, max_plans) }
  Plan(cycle)
}

pub fn Junction.discard_plan(edit self, name: Name) {
  claim differs_only_in_plan(old self, self, name) and not @plans.has(name)

  if not @plans.has(name) { fail Refusal.missing(:plan, name) }
  @plans.retain((other, _) => other != name)
}

// `reviewed` is the revision that the engineer looked at, which a colleague may have replaced.
pub fn Junction.approve(edit self, name: Name, reviewed: Int) {
  claim if succeeds { @is_approved(name) and @plans[name].number == reviewed }
  claim succeeds == (old self).can_approve(name, reviewed)
  claim differs_only_in_plan(old self, self, name)
  claim every other, revision in @plans {
    (succeeds and other == name) or revision.approval == (old @plans).get(other)?.approval
  }

  current = @revision(name)
  if current.number != reviewed { fail Refusal.stale(name, reviewed) }
  @plans[name].approval = fingerprint.of_plan(@geometry, current.plan)
}
