// Says which lines are the app's, and which of those are its crash or its main thread. Only proofs
// use it.

import ./format { format_of }
import ./layout { Passages }
import ./prefix { Prefix, Writer }

pub spec fn is_the_apps(lines: [[u8]], at: Int) -> Bool {
  match format_of(lines) {
    :plain => true
    :logcat(process) => writer_at(lines, process, at) is not none
    :hang(process) => is_dumped(lines, process, at)
  }
}

// This is none for a line that isn't the app's.
pub spec fn writer_at(lines: [[u8]], process: [u8], at: Int) -> Writer? {
  line = lines.get(at) else return none
  if Prefix.parse(line) is some(prefix) and prefix.process == process {
    prefix.writer
  } else {
    none
  }
}

// The writer of the app's first fatal exception, if that's on this line or above it.
pub spec fn crashed_by(lines: [[u8]], process: [u8], at: Int) -> Writer? {
  decreases at + 1

  line = lines.get(at) else return none
  if crashed_by(lines, process, at - 1) is some(writer) { return writer }
  is_fatal =
    Prefix.parse(line) is some(prefix) and line[prefix.size..].starts_with("FATAL EXCEPTION:")
  if is_fatal { writer_at(lines, process, at) } else { none }
}

pub spec fn is_logged_crash(lines: [[u8]], process: [u8], at: Int) -> Bool {
  crashed_by(lines, process, at) is some(writer) and writer_at(lines, process, at) == writer
}

// Whether the nearest line of dashes, here or above, starts a dump of the app's.
pub spec fn is_dumped(lines: [[u8]], process: [u8], at: Int) -> Bool {
  decreases at + 1

  line = lines.get(at) else return false
  if line.starts_with("----- ") {
    return line.starts_with("----- pid ".bytes + process + " at ")
  }

  is_dumped(lines, process, at - 1)
}

// Whether the app has named a main thread on this line or above it.
pub spec fn has_main_by(lines: [[u8]], process: [u8], at: Int) -> Bool {
  decreases at + 1

  line = lines.get(at) else return false
  has_main_by(lines, process, at - 1)
    or (is_dumped(lines, process, at) and line.starts_with(`"main" `))
}

pub spec fn is_main_thread(lines: [[u8]], process: [u8], at: Int) -> Bool {
  decreases at + 1

  line = lines.get(at) else return false
  if not has_main_by(lines, process, at - 1) { return has_main_by(lines, process, at) }
  is_main_thread(lines, process, at - 1)
    and not (line.trim().is_empty() or line.starts_with(`"`) or line.starts_with("----- "))
}

pub spec fn ascends_below(passage: [Int], count: Int) -> Bool {
  (every at in passage { 0 <= at < count }) and every j in 0..passage.size {
    every i in 0..j { passage[i] < passage[j] }
  }
}

// Each passage has lines of the report, in their order, and no line is in two different ones.
pub spec fn are_laid_out(passages: Passages, count: Int) -> Bool {
  ascends_below(passages.keyed, count) and every passage in passages.others {
    ascends_below(passage, count) and every at in passage {
      not passages.keyed.has(at)
        and every other in passages.others { other == passage or not other.has(at) }
    }
  }
}

pub spec fn is_read(passages: Passages, at: Int) -> Bool {
  passages.keyed.has(at) or any passage in passages.others { passage.has(at) }
}
