fn x_of(word: Str) -> Int? {
  if parse(word) is :order(order) { order.x } else { none }
}

test x_of {
  "X10"                => 10_000_000
  "X10."               => 10_000_000
  "x+010.0"            => 10_000_000
  "X-.5"               => -500_000
  "X+.000001"          => 1
  "X-999999999.999999" => -999_999_999_999_999
}

test "words may run together, in either case and any order, around comments" {
  line = each(
    "G1 G20 G91 X1 Z-2",
    "g1g20g91x1z-2.f300",
    "\tN10 Z-2 (X5; down) X1()G091 G20.0 G01 G1 ; (Y7",
  )
  expect parse(line) == :order(Order {
    motion_code: :mode(:straight),
    units: :inches,
    distances: :incremental,
    x: one,
    z: -2 * one,
  })
}

test "a line with no words is blank" {
  expect parse(each("", " % ", "(G0 X1)", "; G0 X1", "(a (b) ; c)")) == :blank
  expect parse(['(', 0xd8, '6', ')']) == :blank
}

test "harmless words change nothing" {
  words = each(
    "N10 O1001 F2.5 S8000 T1",
    "N99999999999999999999",
    "G17 G40 G49 G54 G80 G91.1 G94",
    "G43 H1",
    "P0.5 G4",
    "M0 M1 M3 M4 M5 M7 M8 M9",
  )
  expect parse(words) == :order(Order {}) and parse("G0 {words}") == parse("G0")
}

// This is README.md's list, less G4 and G43, which need a second word.
const known_codes = """
  G0 G1 G2 G3 G20 G21 G28 G90 G91 G17 G40 G49 G54 G80 G91.1 G94
  M0 M1 M2 M3 M4 M5 M6 M7 M8 M9 M30
  """

test "every other code and letter halts" {
  known = known_codes.words().list()
  for hundredths in -100..20_000 {
    for word in ["G", "M"].map(letter => "{letter}{F64(hundredths) / 100.0}") {
      expect (word, parse(word) is :order(_)) == (word, known.has(word))
    }
  }

  for byte in 0..=255 {
    is_known = "XYZIJGMNOFSTxyzijgmnofst".bytes.has(u8(byte))
    expect (byte, parse([u8(byte), '1']) is :order(_)) == (byte, is_known)
  }
}

fn reason(line: [u8]) -> Text? {
  if parse(line) is :unreadable(text) { text } else { none }
}

test reason {
  "G41 D1 X20"          => "'G41' isn't a word that can be checked"
  "G2 X20 R5"           => "'R5' isn't a word that can be checked"
  "X1E2"                => "'E2' isn't a word that can be checked"
  "G0 G1 X20"           => "'G1' has a rival on the same line"
  "G28 G0 Z0"           => "'G0' has a rival on the same line"
  "G20 G21"             => "'G21' has a rival on the same line"
  "G91 G90"             => "'G90' has a rival on the same line"
  "X20 x20"             => "X is given twice"
  "F1 F2"               => "F is given twice"
  "M6 M06"              => "M6 is given twice"
  "X20 (note"           => "a comment isn't closed"
  "(a (b) c)"           => "c needs a number right after it"
  "X1)"                 => "')' doesn't begin a word or a comment"
  "/X20"                => "'/' doesn't begin a word or a comment"
  "% X20"               => "'%' doesn't begin a word or a comment"
  "X1 # note"           => "'#' doesn't begin a word or a comment"
  "X1.2.3"              => "'.' doesn't begin a word or a comment"
  "X1(a)0"              => "'0' doesn't begin a word or a comment"
  "X1 é"                => "'é' doesn't begin a word or a comment"
  "X 1"                 => "X needs a number right after it"
  "F-."                 => "F needs a number right after it"
  "X1.0000000"          => "'X1.0000000' has more than six decimals"
  "X1000000000"         => "'X1000000000' is too large"
  "G43 Z5"              => "G43 and H have to be on a line together"
  "H1"                  => "G43 and H have to be on a line together"
  "G4 X2"               => "G4 and P have to be on a line together"
  "M1 P2"               => "G4 and P have to be on a line together"
  "G4 P1 X2"            => "G4 can't have an axis, an I or a J"
  "X1 ; ok\rZ-50"       => "it has a control character"
  "(ok\u{85}) X1"       => "it has a control character"
  "X1 ; ok\u{2028}Z-50" => "it has a Unicode line or paragraph separator"
}

expect reason([0xff, 0xfe]) == "it isn't UTF-8 text"
