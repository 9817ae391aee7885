// Parses a command's words into a request. What a command means depends on the console's mode.
import ./geometry { AgreedTime, Crossing, Hundredths, Kind, Metres, Movement, Point, Speed }
import ./names { Name }
import ./plan { longest_cycle, Cycle, Flow, Stage }
import ./refusal { Refusal }
import ./signals { Percent }
import ./split { Demand }

// A command's first word. `help` prints this table.
pub table Verb | role: Role   | usage: Str {
  help         | :control     | "help"
  quit         | :control     | "quit"
  resume       | :control     | "resume"
  junctions    | :listing     | "junctions"
  create       | :creation    | "create JUNCTION"
  geometry     | :mode_change | "geometry JUNCTION"
  plan         | :mode_change | "plan JUNCTION PLAN"
  path         | :layout_edit | "path MOVEMENT vehicle|tram|pedestrian CLEAR-KM/H ENTER-KM/H LENGTH"
  unpath       | :layout_edit | "unpath MOVEMENT"
  cross        | :layout_edit | "cross MOVEMENT METRES MOVEMENT METRES"
  uncross      | :layout_edit | "uncross MOVEMENT MOVEMENT"
  agree        | :layout_edit | "agree ENDING STARTING SECONDS"
  unagree      | :layout_edit | "unagree ENDING STARTING"
  cycle        | :plan_edit   | "cycle SECONDS"
  stage        | :plan_edit   | "stage STAGE MOVEMENT[=DEMAND] ..."
  unstage      | :plan_edit   | "unstage STAGE"
  stretch      | :plan_edit   | "stretch MOVEMENT ..."
  unstretch    | :plan_edit   | "unstretch"
  timing       | :plan_review | "timing"
  chart        | :plan_review | "chart"
  signals      | :plan_review | "signals"
  suggest      | :plan_review | "suggest PERCENT"
  approve      | :plan_review | "approve REVISION"
  discard      | :plan_edit   | "discard"
  show         | :overview    | "show"
  clearances   | :overview    | "clearances"
  plans        | :overview    | "plans"
  transition   | :overview    | "transition FROM-PLAN TO-PLAN"
}

// Where a kind of command is used, and what it means for its connection. One that `names_junction`
// first closes whatever was open. One `halts_if_refused` if the junction or plan then isn't what
// the rest of a script was written for.
pub table Role | modes: Str | names_junction: Bool | halts_if_refused: Bool | runs_halted: Bool {
  control      | "anywhere" | false                | false                  | true
  listing      | "anywhere" | false                | false                  | false
  creation     | "anywhere" | true                 | true                   | false
  mode_change  | "anywhere" | true                 | false                  | false
  layout_edit  | "geometry" | false                | true                   | false
  plan_edit    | "plan"     | false                | true                   | false
  plan_review  | "plan"     | false                | false                  | false
  overview     | "both"     | false                | false                  | false
}

pub data PlanId { junction: Name, plan: Name }

// What one connection is working on.
pub type Mode = top | geometry(junction: Name) | plan(PlanId)

pub type Request = quit | resume | enter(Mode) | query(Query) | change(Change)

pub type Query =
  | help
  | junctions
  | geometry(junction: Name)
  | clearances(junction: Name)
  | plans(junction: Name)
  | plan(PlanId)
  | timing(PlanId)
  | chart(PlanId)
  | signals(PlanId)
  | suggest(id: PlanId, percent: Percent)
  | transition(junction: Name, from: Name, to: Name)

pub type Change =
  | create(junction: Name)
  | geometry(junction: Name, change: geometry.Edit)
  | plan(id: PlanId, change: plan.Edit)
  | approve(id: PlanId, revision: Int)
  | discard(PlanId)

pub fn Mode.junction(self) -> Name {
  match self {
    :top => fail Refusal.wrong_mode("geometry or plan")
    :geometry(junction) => junction
    :plan(id) => id.junction
  }
}

fn Mode.plan_id(self) -> PlanId {
  :plan(id) = self else fail Refusal.wrong_mode("plan")
  id
}

// Returns the words before any comment. A # inside a word is part of that word.
pub fn command_words(line: Str) -> List<Str> {
  var words = line.words().list()
  if words.find_where(word => word.starts_with("#")) is some(comment) { words.truncate(comment) }
  words
}

pub fn parse(mode: Mode, verb: Verb, arguments: [Str]) -> Request {
  // No edit, even one that's added later, can be refused and leave its script running.
  claim if succeeds and result is :change(change) {
    change is :approve(_, _) or verb.role.halts_if_refused
  }

  match (verb, arguments) {
    (:help, []) => :query(:help)
    (:quit, []) => :quit
    (:resume, []) => :resume
    (:junctions, []) => :query(:junctions)
    (:create, [junction]) => :change(:create(parse_name(junction)))
    (:geometry, [junction]) => :enter(:geometry(parse_name(junction)))
    (:plan, [junction, name]) =>
      :enter(:plan(PlanId { junction: parse_name(junction), plan: parse_name(name) }))
    (:path, [name, kind, clearing_speed, entering_speed, length]) => {
      movement = Movement {
        kind: Kind.from_name(kind) else fail Refusal.invalid("vehicle, tram or pedestrian"),
        clearing_speed: parse_speed(clearing_speed),
        entering_speed: parse_speed(entering_speed),
        length: parse_metres(length),
      }

      mode.edit_geometry(:set_path(parse_name(name), movement))
    }
    (:unpath, [name]) => mode.edit_geometry(:remove_path(parse_name(name)))
    (:cross, [a, along_a, b, along_b]) => {
      crossing = Crossing { first: parse_point(a, along_a), second: parse_point(b, along_b) }
      mode.edit_geometry(:cross(crossing))
    }
    (:uncross, [a, b]) => mode.edit_geometry(:uncross(parse_name(a), parse_name(b)))
    (:agree, [first, second, word]) => {
      (ending, starting) = (parse_name(first), parse_name(second))
      seconds = parse_whole(word, AgreedTime.of, "a whole number of seconds from 1 to 99")
      mode.edit_geometry(:agree(ending, starting, seconds))
    }
    (:unagree, [ending, starting]) =>
      mode.edit_geometry(:unagree(parse_name(ending), parse_name(starting)))
    (:cycle, [word]) => {
      cycle = parse_whole(word, Cycle.of, "a cycle from 1 to {longest_cycle} s")
      mode.edit_plan(:set_cycle(cycle))
    }
    (:stage, [name, _, ..]) => mode.edit_plan(:set_stage(parse_stage(name, arguments[1..])))
    (:unstage, [name]) => mode.edit_plan(:remove_stage(parse_name(name)))
    (:stretch, [_, ..]) => {
      movements = arguments.map(word => parse_name(word))
      check_no_repeats(movements)
      mode.edit_plan(:set_stretched(movements))
    }
    (:unstretch, []) => mode.edit_plan(:set_stretched([]))
    (:timing, []) => :query(:timing(mode.plan_id()))
    (:chart, []) => :query(:chart(mode.plan_id()))
    (:signals, []) => :query(:signals(mode.plan_id()))
    (:suggest, [word]) => {
      percent = parse_whole(word, Percent.of, "a whole percentage from 1 to 100")
      :query(:suggest(mode.plan_id(), percent))
    }
    (:approve, [word]) => {
      revision = word.parse_digits(10) else fail Refusal.invalid("the number of a revision")
      :change(:approve(mode.plan_id(), revision))
    }
    (:discard, []) => :change(:discard(mode.plan_id()))
    (:show, []) => :query(if mode is :plan(id) { :plan(id) } else { :geometry(mode.junction()) })
    (:clearances, []) => :query(:clearances(mode.junction()))
    (:plans, []) => :query(:plans(mode.junction()))
    (:transition, [from, to]) =>
      :query(:transition(mode.junction(), parse_name(from), parse_name(to)))
    else => fail Refusal.usage(verb.usage)
  }
}

fn Mode.edit_geometry(self, change: geometry.Edit) -> Request {
  :geometry(junction) = self else fail Refusal.wrong_mode("geometry")
  :change(:geometry(junction, change))
}

fn Mode.edit_plan(self, change: plan.Edit) -> Request { :change(:plan(@plan_id(), change)) }

fn parse_name(word: Str) -> Name {
  Name.of(word)
    else fail Refusal.invalid("a name of up to {names.max_size} letters, digits, - or _")
}

// A number with too many decimals is refused, since rounding it could shorten a clearance time.
// That goes for zeros too, since 1.000 is a thousand in Austria.
fn read_hundredths(word: Str) -> Hundredths? {
  decimals = word.cut('.').1 else ""
  is_plain = word.bytes.all(c => c.is_digit() or c == '.')
  if is_plain and decimals.size <= 2 { Hundredths.read(word) } else { none }
}

fn parse_speed(word: Str) -> Speed {
  if read_hundredths(word) is some(number) and Speed.of(number) is some(speed) { return speed }
  fail Refusal.invalid("a speed from 1 to 200 km/h, with at most two decimals")
}

fn parse_metres(word: Str) -> Metres {
  if read_hundredths(word) is some(number) and Metres.of(number) is some(metres) { return metres }
  fail Refusal.invalid("a length from 0 to 1000 m, with at most two decimals")
}

fn parse_point(movement: Str, distance: Str) -> Point {
  Point { movement: parse_name(movement), distance: parse_metres(distance) }
}

// `in_range` is the `of` of the number's type.
fn parse_whole<T>(word: Str, in_range: fn(Int) -> T?, expected: Str) -> T {
  if word.parse_digits(10) is some(number) and in_range(number) is some(value) { return value }
  fail Refusal.invalid(expected)
}

fn parse_stage(name: Str, words: [Str]) -> Stage {
  flows = words.map(word => {
    (movement, demand) = word.cut('=')
    Flow {
      movement: parse_name(movement),
      demand: parse_whole(demand else "0", Demand.of, "a demand from 0 to 100000 an hour"),
    }
  })

  stage = Stage { name: parse_name(name), flows }
  check_no_repeats(stage.movements())
  stage
}

fn check_no_repeats(movements: [Name]) {
  if Set.of(movements).size < movements.size { fail Refusal.invalid("each movement only once") }
}
