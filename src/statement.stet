// What one line of a job file says. README.md describes the format.
import ./geometry { Area, Extent, Length, Point, Position, read_mm }

pub type Motion = rapid | cut

// The stock's size along X, Y and Z.
pub data Block { width: Extent, length: Extent, thickness: Extent }

pub fn Block.area(self) -> Area {
  // The claims about gouges use this too, so it needs one of its own.
  claim every point: Point {
    result.touches(point) == (0 <= point.x <= @width and 0 <= point.y <= @length)
  }

  Area { left: 0, front: 0, right: @width, back: @length }
}

// A rectangle with a flat top, such as a clamp or a part of the finished surface.
pub data Plateau { area: Area, top: Length }

// Where a move goes. An axis that isn't given stays where it is.
pub data Target { x: Length? = none, y: Length? = none, z: Length? = none }

pub type Setting =
  | stock(Block)
  | cutter(diameter: Extent)
  | max_pass(Extent)
  | clamp(Plateau)
  | finish(Plateau)
  | start(Position)

pub type Statement =
  | blank
  | setting(Setting)
  | move(Motion, Target)
  | end
  | unreadable(reason: Text)

type Unreadable { reason: Text }

pub fn parse(line: [u8]) -> Statement {
  parse_or_fail(line) catch e { :unreadable(e.reason) }
}

fn parse_or_fail(line: [u8]) -> Statement {
  if hidden_break(line) is some(reason) { fail Unreadable { reason } }
  (before_comment, _) = line.cut('#')
  text = before_comment.utf8() else fail Unreadable { reason: "it isn't UTF-8 text" }
  words = text.words().list()
  keyword = words.first() else return :blank
  values = words[1..]
  match keyword.lower_ascii() {
    "stock" => :setting(:stock(parse_block(values)))
    "cutter" => :setting(:cutter(parse_one_extent(values, "cutter DIAMETER")))
    "max-pass" => :setting(:max_pass(parse_one_extent(values, "max-pass DEPTH")))
    "clamp" => :setting(:clamp(parse_clamp(values)))
    "finish" => :setting(:finish(parse_finish(values)))
    "start" => :setting(:start(parse_start(values)))
    "rapid" => :move(:rapid, parse_target(values))
    "cut" => :move(:cut, parse_target(values))
    "end" => if values.is_empty() { :end } else { fail expected("end") }
    else => fail Unreadable { reason: "'{keyword}' isn't a known command" }
  }
}

// Says why a line is refused, if an editor might show it as two. This covers comments too, since
// a move after a lone CR or the like would be skipped as part of the comment.
pub fn hidden_break(line: [u8]) -> Text? {
  if has_control(line) { return "it has a control character" }
  if line.contains("\u{2028}") or line.contains("\u{2029}") {
    return "it has a Unicode line or paragraph separator"
  }

  none
}

// A tab doesn't count. A comment may be in another encoding, where only ASCII's controls can be
// told.
fn has_control(line: [u8]) -> Bool {
  text = line.utf8() else return line.any(byte => (byte < ' ' and byte != '\t') or byte == 0x7f)
  text.split('\t').any(part => part.has_controls())
}

fn expected(form: Str) -> Unreadable { Unreadable { reason: "expected '{form}'" } }

fn parse_length(word: Str) -> Length {
  read_mm(word) else fail Unreadable {
    reason: "'{word}' isn't a number from -10000 to 10000 with at most 3 decimals",
  }
}

fn parse_extent(word: Str) -> Extent {
  Extent.of(parse_length(word)) else fail Unreadable { reason: "'{word}' has to be more than 0" }
}

fn parse_one_extent(values: [Str], form: Str) -> Extent {
  [word] = values else fail expected(form)
  parse_extent(word)
}

fn parse_block(values: [Str]) -> Block {
  [x, y, z] = values else fail expected("stock WIDTH LENGTH THICKNESS")
  Block { width: parse_extent(x), length: parse_extent(y), thickness: parse_extent(z) }
}

// Takes any two opposite corners.
fn parse_area(x1: Str, y1: Str, x2: Str, y2: Str) -> Area {
  (a, b) = (parse_length(x1), parse_length(x2))
  (c, d) = (parse_length(y1), parse_length(y2))
  if a == b or c == d { fail Unreadable { reason: "the rectangle has no area" } }
  Area { left: min(a, b), front: min(c, d), right: max(a, b), back: max(c, d) }
}

fn parse_clamp(values: [Str]) -> Plateau {
  [x1, y1, x2, y2, top] = values else fail expected("clamp X1 Y1 X2 Y2 TOP")
  Plateau { area: parse_area(x1, y1, x2, y2), top: parse_length(top) }
}

fn parse_finish(values: [Str]) -> Plateau {
  [x1, y1, x2, y2, word] = values else fail expected("finish X1 Y1 X2 Y2 DEPTH")
  depth = parse_length(word)
  if depth < 0 {
    fail Unreadable { reason: "a depth counts down from the top, so it has no minus" }
  }

  Plateau { area: parse_area(x1, y1, x2, y2), top: -depth }
}

fn parse_start(values: [Str]) -> Position {
  Target { x: some(x), y: some(y), z: some(z) } = parse_target(values)
    else fail Unreadable { reason: "the start needs all of X, Y and Z" }
  Position { x, y, z }
}

fn parse_target(values: [Str]) -> Target {
  if values.is_empty() { fail Unreadable { reason: "it needs an X, a Y or a Z" } }
  var target = Target {}
  for word in values {
    match word[0].lower_ascii() {
      'x' => set_axis(edit target.x, word)
      'y' => set_axis(edit target.y, word)
      'z' => set_axis(edit target.z, word)
      else => fail Unreadable { reason: "'{word}' doesn't begin with X, Y or Z" }
    }
  }

  target
}

fn set_axis(edit axis: Length?, word: Str) {
  if axis is not none { fail Unreadable { reason: "{word[..1]} is given twice" } }
  if word.size == 1 {
    fail Unreadable { reason: "{word} needs a number right after it" }
  }

  axis = parse_length(word[1..])
}
