// One junction: its geometry and its plans.
import server/store
import ./geometry { Geometry }
import ./names { Name }
import ./plan { Plan }
import ./refusal { Refusal }

const max_plans = 32

pub type Junction {
  pub readonly geometry: Geometry = Geometry(),
  pub readonly plans: Map<Name, Plan> = Map(),
}

pub Junction is store.Row

pub fn Junction.new() -> Junction { Junction {} }

pub fn Junction.plan(self, name: Name) -> Plan {
  @plans.get(name) else fail Refusal.missing(:plan, name)
}

pub fn Junction.edit_geometry(edit self, change: geometry.Edit) { @geometry.apply(change) }

// Setting the cycle of a plan that doesn't exist creates it.
pub fn Junction.edit_plan(edit self, name: Name, change: plan.Edit) {
  if not @plans.has(name) and change is :set_cycle(cycle) {
    if @plans.size >= max_plans { fail Refusal.too_many(:plan, max_plans) }
    @plans[name] = Plan(cycle)
    return
  }

  edit found = @plans.get(name) else fail Refusal.no_cycle(name)
  found.apply(change, @geometry)
}

pub fn Junction.discard_plan(edit self, name: Name) {
  if not @plans.has(name) { fail Refusal.missing(:plan, name) }
  @plans.retain((other, _) => other != name)
}
