import ./testing/jobs { check_job, run_of }

// With its margin the scene is 44 by 44. The cut passes 3 mm from the clamp, and strikes it.
const near_a_clamp =
  "stock 40 40 10 / cutter 8 / max-pass 2 / clamp 18 33 22 40 8 / start X0 Y30 Z5 / cut X40 / end"

test "zooming in halves what's in view, around the tool, and a pan moves it by a tenth" {
  run = run_of(check_job(near_a_clamp))
  camera = Camera {}.zoomed_in()
  expect camera.frame(run, playhead.ending(run)).x == Range { low: 29_000.0, high: 51_000.0 }
  expect camera.panned(-1, 0).frame(run, playhead.ending(run)).x.middle() == 37_800.0
  expect camera.panned(-1, 0).zoomed_out() == Camera {}
}

test "at a problem, the camera looks at the spot" {
  run = run_of(check_job(near_a_clamp))
  at = playhead.at_finding(0, run.findings[0][0])
  seen = Camera { zoom: max_zoom }.zoomed_in().frame(run, at)
  expect seen.x.middle() == 20_000.0 and seen.y.middle() == 33_000.0
}
