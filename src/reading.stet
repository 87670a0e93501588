// What comes of reading a file, whether it's a typed job or G-code: the job, and any halt.
import ./job { Job }

pub data SourceLine { number: Size, text: Text }

// Why the check stopped, and at which line, if one line is to blame. `file` is named if there are
// two.
pub data Halt { reason: Text, line: SourceLine? = none, file: Text? = none }

// `job` has the moves that came before the halt. It's none if there weren't any.
pub data Reading { job: Job?, halt: Halt? }

// How many lines came before the halt.
pub spec fn Reading.lines_taken(self, line_count: Int) -> Int {
  if @halt?.line is some(source) { source.number - 1 } else { line_count }
}

// A reader fails with this when it can't take in a line, and then halts at that line.
pub data Refused { reason: Text }

const byte_order_mark: [u8] = [0xef, 0xbb, 0xbf]

pub fn lines_of(file: [u8]) -> List<[u8]> { (file.strip_prefix(byte_order_mark) else file).lines() }

pub fn Halt.at_line(take reason: Text, index: Size, line: [u8]) -> Halt {
  Halt { reason, line: SourceLine { number: index + 1, text: line.trim().utf8_lossy() } }
}
