import unicode

test "each kind of setting is read" {
  area = Area { left: -5000, front: 2000, right: 3000, back: 4500 }
  block = Block { width: 100_000, length: 60_000, thickness: 12_700 }
  expect parse("stock 100 60 12.7") == :setting(:stock(block))
  expect parse("cutter 3.175") == :setting(:cutter(3175))
  expect parse("max-pass 2") == :setting(:max_pass(2000))
  expect parse("clamp -5 2 3 4.5 8") == :setting(:clamp(Plateau { area, top: 8000 }))
  expect parse("finish 3 4.5 -5 2 6") == :setting(:finish(Plateau { area, top: -6000 }))
  expect parse("start Z3 X1 Y2") == :setting(:start(Position { x: 1000, y: 2000, z: 3000 }))
}

test "a move names any of the axes, in either case" {
  expect parse("rapid X1 Y-2") == :move(:rapid, Target { x: 1000, y: -2000 })
  expect parse("\tCUT  z-.5 # plunge") == :move(:cut, Target { z: -500 })
}

test "a comment may be in any encoding" {
  expect parse("") == :blank
  expect parse(['#', ' ', 0xd8, '6']) == :blank
  expect parse("end # of the job") == :end
}

test "a comment may hold any character but a control or a line break" {
  for code in 0..=0x10_ffff {
    char = Char.of(u32(code)) else continue
    is_refused =
      char != '\t' and unicode.category(char) is :control | :line_separator | :paragraph_separator
    expect (code, parse("# {char}") is :unreadable(_)) == (code, is_refused)
  }
}

test "a comment in another encoding isn't taken for a control character" {
  // These are an ellipsis in Windows-1252, and two letters in Shift JIS.
  expect parse(['#', 0x85]) == :blank and parse(['#', 0x82, 0xc2, 0x82, 0xa2]) == :blank
}

fn reason(line: [u8]) -> Text? {
  if parse(line) is :unreadable(text) { text } else { none }
}

test reason {
  "G2 X1 Y1 I1"           => "'G2' isn't a known command"
  "cut"                   => "it needs an X, a Y or a Z"
  "cut X1 F200"           => "'F200' doesn't begin with X, Y or Z"
  "cut X1 é"              => "'é' doesn't begin with X, Y or Z"
  "cut X1 X2"             => "X is given twice"
  "cut X 1"               => "X needs a number right after it"
  "cut X1O"               => "'1O' isn't a number from -10000 to 10000 with at most 3 decimals"
  "cut X1 # ok\rcut Z-50" => "it has a control character"
  "stock 100 60"          => "expected 'stock WIDTH LENGTH THICKNESS'"
  "cutter 6 6"            => "expected 'cutter DIAMETER'"
  "cutter 0"              => "'0' has to be more than 0"
  "max-pass -2"           => "'-2' has to be more than 0"
  "clamp 0 0 5 5"         => "expected 'clamp X1 Y1 X2 Y2 TOP'"
  "clamp 0 0 0 5 8"       => "the rectangle has no area"
  "finish 0 0 5 5 -2"     => "a depth counts down from the top, so it has no minus"
  "start X0 Y0"           => "the start needs all of X, Y and Z"
  "end now"               => "expected 'end'"
}

expect reason(['#', 0xd8, '\r']) == "it has a control character"
expect reason([0xff, 0xfe]) == "it isn't UTF-8 text"
