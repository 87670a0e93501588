// Opens a job that comes through a named pipe, and presses r once the pipe's writer has gone.
import exec
import file_details
import io
import ./driver

fn main() {
  io.save("part.job", "stock 40 30 10\ncutter 6\nmax-pass 2\nstart X0 Y0 Z5\nrapid X10\nend")
  file_details.make_pipe("test.job", 0x180)
  :started(writer) = exec.start("cp part.job test.job") else panic("cp didn't start")
  driver.drive(:file, [("", "CLEAN"), ("r", "CHECK HALTED"), ("", "can't read")])
  _ = exec.wait_for_end(writer)
}
