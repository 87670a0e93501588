// The programs of test/speed.stet at their whole depth, and the limits in seconds, which need an
// optimized build and an idle machine. It takes over a minute. From the project's top:
//
//     stet build && stet build slow/speed.stet -o tmp/speed && (cd tmp && PROGRAM=$PWD/main ./speed)
import /test/twins

fn main() {
  twins.check_first_levels()
  twins.check_against_twins(tenths: 10)
}
