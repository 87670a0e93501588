import ./report { Report }

// With its margin, this fills 22 columns, each 2 mm wide. A row is 2 mm too.
const setup_lines = "stock 40 40 20;cutter 8;max-pass 8;clamp 0 16 4 24 8;finish 8 0 40 40 4"

// Draws the end of a job, whose lines have ; between them.
fn picture(lines: Str, axis: Axis) -> Text {
  text = "{setup_lines};{lines};end".replace(";", "\n")
  run = Report.check(text).run else panic("the test's job has moves")
  var frame = Frame.new((label_width + 22, 10))
  draw(edit frame, run, playhead.ending(run), Scene.of(run), axis)
  frame.text()
}

test "the slice shows the tool, the clamp, the part, the waste and a gouge" {
  expect picture("start X14 Y20 Z5;cut Z-8;cut Z-2;cut X28", :x) == """
     10.00              @@@@
            ##          @@@@
            ##          @@@@
            ##          @@@@
        Z0  ##          @@@@
            ████▒    ...@@@@▒▒▒▒
            ████▒    ▒▒▒▒▒▒▒▒▒▒▒
            █████xxxx███████████
            █████xxxx███████████
    -10.00  ████████████████████
    """
}

test "the slice can run along Y, and points to a tool that's above it" {
  expect picture("start X20 Y10 Z-8;cut Z50", :y) == """
     10.00       ▲



        Z0
            ▒▒▒....▒▒▒▒▒▒▒▒▒▒▒▒▒
            ▒▒▒....▒▒▒▒▒▒▒▒▒▒▒▒▒
            ███xxxx█████████████
            ███xxxx█████████████
    -10.00  ████████████████████
    """
}

test "a shallow pocket isn't drawn until it's cut" {
  // The stock's top is three pixels above the pocket's floor, in the same cell.
  slice = picture("clamp 0 0 4 4 9;finish 8 0 40 40 0.7;start X20 Y10 Z50;cut Z40", :x)
  expect slice.contains("Z0  ▆▆▆▆▆▆▆▆▆▆▆▆▆▆▆▆▆▆▆▆")
}

test "a gouge that's one pixel deep isn't lost in its cell" {
  (part, gouge, air) = (palette.part, palette.gouge, palette.air)
  expect cell([part, part, gouge, air, air, air, air, air]) == part.over(gouge, '▂')
}

test "a slice along the stock's edge shows the metal just inside it" {
  slice = picture("start X-9 Y-4 Z-8;cut X49;cut Z50;cut Y0", :x)
  expect slice.contains("████▒▒▒▒▒▒▒▒▒▒▒▒▒▒▒▒") and not slice.contains("x")
}

test "a clamp shows through the tool that strikes it" {
  expect picture("start X6 Y20 Z4;cut X5.9", :x).contains("!!@@@")
}
