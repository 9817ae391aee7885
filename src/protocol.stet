// Parses a command's words into a request. What a command means depends on the console's mode.
import ./geometry { Crossing, Hundredths, Kind, Metres, Movement, Point, Speed }
import ./names { Name }
import ./refusal { Refusal }

// A command's first word. `help` prints this table.
pub table Verb | modes: Str | usage: Str {
  help         | "anywhere" | "help"
  quit         | "anywhere" | "quit"
  junctions    | "anywhere" | "junctions"
  create       | "anywhere" | "create JUNCTION"
  geometry     | "anywhere" | "geometry JUNCTION"
  path         | "geometry" | "path MOVEMENT vehicle|tram|pedestrian CLEAR-KM/H ENTER-KM/H LENGTH"
  unpath       | "geometry" | "unpath MOVEMENT"
  cross        | "geometry" | "cross MOVEMENT METRES MOVEMENT METRES"
  uncross      | "geometry" | "uncross MOVEMENT MOVEMENT"
  show         | "geometry" | "show"
  clearances   | "geometry" | "clearances"
}

// What one connection is working on.
pub type Mode = top | geometry(junction: Name)

pub type Request = quit | enter(Mode) | query(Query) | change(Change)
pub type Query = help | junctions | geometry(junction: Name) | clearances(junction: Name)
pub type Change = create(junction: Name) | geometry(junction: Name, change: geometry.Edit)

pub fn Verb.changes_mode(self) -> Bool { self is :geometry }

pub fn Mode.junction(self) -> Name {
  match self {
    :top => fail Refusal.wrong_mode("geometry")
    :geometry(junction) => junction
  }
}

pub fn parse(mode: Mode, verb: Verb, arguments: [Str]) -> Request {
  match (verb, arguments) {
    (:help, []) => :query(:help)
    (:quit, []) => :quit
    (:junctions, []) => :query(:junctions)
    (:create, [junction]) => :change(:create(parse_name(junction)))
    (:geometry, [junction]) => :enter(:geometry(parse_name(junction)))
    (:path, [name, kind, clearing_speed, entering_speed, length]) => {
      movement = Movement {
        kind: Kind.from_name(kind) else fail Refusal.invalid("vehicle, tram or pedestrian"),
        clearing_speed: parse_speed(clearing_speed),
        entering_speed: parse_speed(entering_speed),
        length: parse_metres(length),
      }

      mode.edit_geometry(:set_path(parse_name(name), movement))
    }
    (:unpath, [name]) => mode.edit_geometry(:remove_path(parse_name(name)))
    (:cross, [a, along_a, b, along_b]) => {
      crossing = Crossing { first: parse_point(a, along_a), second: parse_point(b, along_b) }
      mode.edit_geometry(:cross(crossing))
    }
    (:uncross, [a, b]) => mode.edit_geometry(:uncross(parse_name(a), parse_name(b)))
    (:show, []) => :query(:geometry(mode.junction()))
    (:clearances, []) => :query(:clearances(mode.junction()))
    else => fail Refusal.usage(verb.usage)
  }
}

fn Mode.edit_geometry(self, change: geometry.Edit) -> Request {
  :geometry(junction) = self else fail Refusal.wrong_mode("geometry")
  :change(:geometry(junction, change))
}

fn parse_name(word: Str) -> Name {
  Name.of(word)
    else fail Refusal.invalid("a name of up to {names.max_size} letters, digits, - or _")
}

// A number with too many decimals is refused, since rounding it could shorten a clearance time.
fn parse_speed(word: Str) -> Speed {
  if Hundredths.read(word) is some(number) and Speed.of(number) is some(speed) { return speed }
  fail Refusal.invalid("a speed from 1 to 200 km/h, with at most two decimals")
}

fn parse_metres(word: Str) -> Metres {
  if Hundredths.read(word) is some(number) and Metres.of(number) is some(metres) { return metres }
  fail Refusal.invalid("a length from 0 to 1000 m, with at most two decimals")
}

fn parse_point(movement: Str, distance: Str) -> Point {
  Point { movement: parse_name(movement), distance: parse_metres(distance) }
}
