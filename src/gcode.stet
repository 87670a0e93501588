// What one line of a G-code program says, apart from the lines before it. README.md lists the
// words.
import ./statement

// G0, G1, G2 and G3.
pub type Mode = rapid | straight | clockwise | counterclockwise

// A line has at most one of the codes that say how to move. G28 is `home`.
pub type MotionCode = mode(Mode) | home

pub type Units = millimeters | inches
pub type Distances = absolute | incremental

// A word's number, in millionths.
pub type Number = Int where it.abs() < 1_000_000_000 * one

const one = 1_000_000

// The words of a line that aren't harmless.
pub data Order {
  motion_code: MotionCode? = none,
  units: Units? = none,
  distances: Distances? = none,
  x: Number? = none,
  y: Number? = none,
  z: Number? = none,
  i: Number? = none,
  j: Number? = none,
  changes_tool: Bool = false,
  ends: Bool = false,
}

pub fn Order.has_axis(self) -> Bool { @x is not none or @y is not none or @z is not none }
pub fn Order.has_center(self) -> Bool { @i is not none or @j is not none }
pub fn Order.has_move(self) -> Bool { @has_axis() or @has_center() }

// A line is `blank` if it has no words.
pub type Line = blank | order(Order) | unreadable(reason: Text)

type Unreadable { reason: Text }

pub fn parse(line: [u8]) -> Line {
  parse_or_fail(line) catch e { :unreadable(e.reason) }
}

fn parse_or_fail(line: [u8]) -> Line {
  if statement.hidden_break(line) is some(reason) { fail Unreadable { reason } }
  if line.trim() == "%" { return :blank }
  words = split_words(line)
  if words.is_empty() { return :blank }

  var order = Order {}
  for index, word in words {
    if word.letter is not 'G' | 'M' and words[..index].any(other => other.letter == word.letter) {
      fail Unreadable { reason: "{Char(word.letter)} is given twice" }
    }

    order.add(word)
  }

  check_pair(words, 43, 'H')
  check_pair(words, 4, 'P')
  if has_code(words, 4) and order.has_move() {
    fail Unreadable { reason: "G4 can't have an axis, an I or a J" }
  }

  :order(order)
}

// `letter` is in upper case. `value` is none if it's too large for a Number.
data Word { letter: u8, value: Number?, text: Str }

const digits = ascii_set("0123456789")

fn split_words(line: [u8]) -> List<Word> {
  var words = List<Word>(), rest = line.trim_start()
  while rest.first() is some(first) and first != ';' {
    if first == '(' {
      (_, some(after)) = rest.cut(')') else fail Unreadable { reason: "a comment isn't closed" }
      rest = after.trim_start()
    } else {
      word = first_word(rest)
      words.push(word)
      rest = rest[word.text.size..].trim_start()
    }
  }

  words
}

type Millionths = Decimal(6)

fn first_word(rest: [u8]) -> Word {
  if not rest[0].is_letter() {
    (char, _) = rest.decode_char(0) else fail Unreadable { reason: "it isn't UTF-8 text" }
    fail Unreadable { reason: "'{char}' doesn't begin a word or a comment" }
  }

  start = if rest.get(1) is some('+' | '-') { 2 } else { 1 }
  point = rest.skip(start, digits)
  end = if rest.get(point) == '.' { rest.skip(point + 1, digits) } else { point }
  text = rest[..end].utf8() else panic("a word is ASCII")
  decimals = max(end - point - 1, 0)
  if point == start and decimals == 0 {
    fail Unreadable { reason: "{text[..1]} needs a number right after it" }
  }

  if decimals > 6 {
    fail Unreadable { reason: "'{text}' has more than six decimals" }
  }

  value = if Millionths.read(text[1..]) is some(number) { Number.of(number.units) } else { none }
  Word { letter: rest[0].upper_ascii(), value, text }
}

// Returns the word's number in tenths, so G91.1 is 911. It's none if it has more decimals than
// that.
fn Word.code(self) -> Int? {
  value = try @value
  if value % (one / 10) == 0 { value / (one / 10) } else { none }
}

fn Word.number(self) -> Number {
  @value else fail Unreadable { reason: "'{@text}' is too large" }
}

fn Order.add(edit self, word: Word) {
  match (word.letter, word.code()) {
    ('X', _) => @x = word.number()
    ('Y', _) => @y = word.number()
    ('Z', _) => @z = word.number()
    ('I', _) => @i = word.number()
    ('J', _) => @j = word.number()
    ('G', some(0)) => choose(edit @motion_code, :mode(:rapid), word)
    ('G', some(10)) => choose(edit @motion_code, :mode(:straight), word)
    ('G', some(20)) => choose(edit @motion_code, :mode(:clockwise), word)
    ('G', some(30)) => choose(edit @motion_code, :mode(:counterclockwise), word)
    ('G', some(280)) => choose(edit @motion_code, :home, word)
    ('G', some(200)) => choose(edit @units, :inches, word)
    ('G', some(210)) => choose(edit @units, :millimeters, word)
    ('G', some(900)) => choose(edit @distances, :absolute, word)
    ('G', some(910)) => choose(edit @distances, :incremental, word)
    ('M', some(20 | 300)) => @ends = true
    ('M', some(60)) if @changes_tool => fail Unreadable { reason: "M6 is given twice" }
    ('M', some(60)) => @changes_tool = true

    // These are harmless.
    ('N' | 'O' | 'F' | 'S' | 'T' | 'H' | 'P', _) => {}
    ('G', some(40 | 170 | 400 | 430 | 490 | 540 | 800 | 911 | 940)) => {}
    ('M', some(0 | 10 | 30 | 40 | 50 | 70 | 80 | 90)) => {}
    else => fail Unreadable { reason: "'{word.text}' isn't a word that can be checked" }
  }
}

fn choose<T: Equal>(edit slot: T?, take choice: T, word: Word) {
  if slot is some(earlier) and earlier != choice {
    fail Unreadable { reason: "'{word.text}' has a rival on the same line" }
  }

  slot = choice
}

fn has_code(words: [Word], code: Int) -> Bool {
  words.any(word => word.letter == 'G' and word.value == code * one)
}

// A G code and its letter are harmless only together.
fn check_pair(words: [Word], code: Int, letter: u8) {
  if has_code(words, code) != words.any(word => word.letter == letter) {
    fail Unreadable { reason: "G{code} and {Char(letter)} have to be on a line together" }
  }
}
