// The examples in README.md are the files in samples/, and give the headlines that it says.
import ./report { Report, sample }
import ./testing/jobs { check_job, check_program }
import ./testing/screens { text_after }

const readme: [u8] = embed "../README.md"
const slot_job: [u8] = embed "../samples/slot.job"
const ring_job: [u8] = embed "../samples/ring.job"
const ring_program: [u8] = embed "../samples/ring.nc"

test "README.md shows each example's file as it is" {
  lines = each(slot_job, ring_job, ring_program)
    .utf8_lossy()
    .lines()
    .map(line => if line.is_empty() { "" } else { "    {line}" })
  expect readme.contains(lines.join("\n"))
}

test "each example has the headline that README.md gives" {
  (report, headline) = each(
    (Report.check(sample), "5 PROBLEMS in 47 moves"),
    (Report.check(slot_job), "CLEAN: 7 moves checked"),
    (check_job(slot_job.utf8_lossy().replace("cut Z-1.5", "cut Z-0.5")), "2 PROBLEMS in 7 moves"),
    (check_program(ring_job.utf8_lossy(), ring_program.utf8_lossy()), "CLEAN: 6 moves checked"),
  )
  expect text_after(report, "").starts_with(" {headline}  ") and readme.contains("`{headline}`")
}
