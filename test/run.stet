// Opens the sample in the built program, jumps to a problem and plays to the end.
import ./driver

fn main() {
  driver.drive(:sample, [("", "5 PROBLEMS"), ("n", "CLAMP STRIKE"), ("]]]]]] ", "Move 47 of 47")])
}
