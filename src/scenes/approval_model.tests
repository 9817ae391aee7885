// A model of revisions and approvals. On purpose, it shares no code with the program.
import server/scenarios { close, power_loss, start }
import ../main { enter, send, with_server }
import ../output { code }

with scenarios

type Site = north | south
type Shift = day | evening
type Choice = Int where 0 <= it <= 1  // With only two values, an edit often changes nothing.

type Action =
  | create
  | set_length(Choice)
  | set_cycle(shift: Shift, extra: Choice)
  | set_stage(Shift)
  | approve(shift: Shift, revisions_ago: Choice)
  | discard(Shift)
  | lose_power

type Actions = List<(Site, Action)> where it.size <= 16

data ModelPlan { cycle: Int, has_stage: Bool = false, revision: Int = 0, is_approved: Bool = false }

data ModelJunction {
  site: Site,
  length: Int = 0,
  edits: Int = 0,
  plans: Map<Shift, ModelPlan> = Map(),
}

// Takes an action on both the model and the server, and compares their answers.
fn ModelJunction.act(edit self, action: Action) {
  match action {
    :create => expect @command(none, "create {@site.name}") == "ERR exists"
    :set_length(extra) => {
      length = 35 + extra
      expect @command(none, "path tram tram 25 30 {length}") == "OK"
      if replace(edit @length, length) != length { @revise(@plans.keys()) }
    }
    :set_cycle(shift, extra) => {
      cycle = 60 + extra
      expect @command(shift, "cycle {cycle}") == "OK"
      edit entered = @plans.get_or_insert(shift, ModelPlan { cycle: 0 })
      if replace(edit entered.cycle, cycle) != cycle { @revise([shift]) }
    }
    :set_stage(shift) => {
      expect @command(shift, "stage T tram") == if @plans.has(shift) { "OK" } else { "ERR missing" }
      edit entered = @plans.get(shift) else return
      if not replace(edit entered.has_stage, true) { @revise([shift]) }
    }
    :approve(shift, revisions_ago) => {
      reviewed = (@plans.get(shift)?.revision else @edits) - revisions_ago
      expected = match @plans.get(shift) {
        none => "ERR missing"
        some(_) if revisions_ago > 0 => "ERR stale"
        some(entered) => if entered.has_stage { "OK" } else { "ERR incomplete" }
      }

      expect @command(shift, "approve {reviewed}") == expected
      if expected == "OK" { @plans[shift].is_approved = true }
    }
    :discard(shift) => {
      expect @command(shift, "discard") == if @plans.has(shift) { "OK" } else { "ERR missing" }
      @plans.retain((other, _) => other != shift)
    }
    :lose_power => {
      power_loss()
      close("ann")
      start([])
    }
  }
}

fn ModelJunction.revise(edit self, shifts: [Shift]) {
  @edits += 1
  for shift in shifts {
    @plans[shift] = ModelPlan { ..@plans[shift], revision: @edits, is_approved: false }
  }
}

// Sends a line in a plan's mode, or else in geometry mode. Returns OK, or ERR and its code.
fn ModelJunction.command(self, shift: Shift?, line: Str) -> Text {
  enter("ann", shift.map(it => "plan {@site.name} {it.name}") else "geometry {@site.name}")
  reply = code(send("ann", line))
  if reply.starts_with("ERR") { enter("ann", "resume") }
  reply
}

fn ModelJunction.expect_on_server(self) {
  expect @command(none, "show") == "  path tram tram 25 30 {@length}\nOK"
  headings = @plans.map((shift, it) => {
    status = if it.is_approved { "approved" } else { "not approved" }
    "  plan {shift.name}: cycle {it.cycle} s, revision {it.revision}, {status}\n"
  })

  expect send("ann", "plans") == headings.join("") + "OK"
}

// Creates a junction, with both of its plans approved.
fn ModelJunction.new(site: Site) -> ModelJunction {
  enter("ann", "create {site.name}")
  var model = ModelJunction { site }
  model.act(:set_length(0))
  for shift in Shift.all {
    for action in [Action.set_cycle(shift, 0), :set_stage(shift), :approve(shift, 0)] {
      model.act(action)
    }
  }

  model
}

test "two junctions' approvals agree with a model, through edits and power failures" (
  actions: Actions,
) {
  with_server(() => {
    var models = Site.all.map(site => ModelJunction(site))
    for (site, action) in actions {
      models[Int(site)].act(action)
      for model in models { model.expect_on_server() }
    }
  })
}
