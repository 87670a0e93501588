// Presses that pile up, as they do while a key is held, and the pictures that are kept meanwhile.
import ./testing/jobs { check_job, deepened_slot, heavy_report, two_moves }
import ./testing/screens { Choices, Screen, end, frame_after }
import ./view { bindings, frame_time, lull }

test "in any job, presses that pile up lead where they would one at a time, and draw nothing on the way" (
  seed: u64,
  is_gcode: Bool,
  choices: Choices,
) {
  report = heavy_report(seed, is_gcode)
  var piled = Screen.new(report, (60, 18))
  var paced = Screen.new(report, (60, 18))
  first = piled.frame()
  for choice in choices {
    (_, command) = bindings[choice % bindings.size]
    if command is :play_or_pause { continue }
    piled.press_choice(choice)
    expect piled.frame_at_once().runs() == first.runs()
    paced.press_choice(choice)
    _ = paced.frame()
  }

  expect piled.frame().runs() == paced.frame().runs()
}

test "a picture that's kept is drawn afresh after a resize or a reload" {
  var screen = Screen.new(check_job(deepened_slot))
  _ = screen.text(end)
  screen.session.resize((100, 30))
  expect screen.frame().runs() == frame_after(check_job(deepened_slot), end, (100, 30)).runs()
  edited = check_job(deepened_slot.replace("Y20", "Y10"))
  screen.reload(edited)
  expect screen.frame().runs() == frame_after(edited, end, (100, 30)).runs()
}

test "a k that's still waiting at a reload doesn't accept the heavier pass that it brings" {
  var screen = Screen.new(check_job(deepened_slot))
  screen.press("nk")
  _ = screen.frame_at_once()
  screen.reload(check_job(deepened_slot.replace("cut Z-2", "cut Z0")))
  expect screen.text().starts_with(" 1 PROBLEM in 6 moves  ")
}

test "a pause that's still waiting at the next frame stops the tool where it was" {
  var screen = Screen.new(check_job(two_moves))
  _ = screen.play(" ", 1)
  screen.session.advance(frame_time - lull / 2)
  screen.press(" ")
  _ = screen.frame_at_once()
  screen.session.advance(lull / 2)
  text = screen.frame_at_once().text()
  expect text.contains("paused") and text.contains("tool at X6 Y0 Z5")
}

test "playing goes on while a key is held" {
  var screen = Screen.new(check_job(two_moves))
  _ = screen.text(" ")
  for _ in 0..frame_time.ms() {
    screen.press("[")
    _ = screen.frame_at_once()
    screen.session.advance(1ms)
  }

  expect screen.frame_at_once().text().contains("line 5: tool at X6 Y0 Z5")
}
