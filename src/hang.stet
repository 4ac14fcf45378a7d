// Finds the app's lines in the trace of a hang.

import ./layout { Passage, Passages }
import ./layout_spec {
  are_laid_out, ascends_below, has_main_by, is_dumped, is_main_thread, is_read,
}
import ./text { is_indented_with }

// The main thread is one passage, and all other lines of the app's dumps are another. That parts no
// neighbors and makes no new ones, since every stretch of either begins with a line that isn't a
// frame. Lock lines are left out, so that the frames around them are neighbors.
pub fn passages_of_hang(lines: [[u8]], process: [u8]) -> Passages {
  claim are_laid_out(result, lines.size) and result.others.size == 1
  claim every at, text in lines {
    is_read(result, at) == (is_dumped(lines, process, at) and not is_lock_line(text))
      and result.keyed.has(at) == (is_main_thread(lines, process, at) and not is_lock_line(text))
  }

  dump_start = concat(["----- pid ", process, " at "])
  var main: Passage = [], others: Passage = [], is_in_dump = false, is_in_main = false
  for at, text in lines {
    invariant is_in_dump == is_dumped(lines, process, at - 1) and (is_in_dump or not is_in_main)
    invariant is_in_main == is_main_thread(lines, process, at - 1)
    invariant main.is_empty() == not has_main_by(lines, process, at - 1)
    invariant ascends_below(main, at) and ascends_below(others, at)

    // These two say which lines each passage has so far.
    invariant every k in 0..at {
      main.has(k) == (is_main_thread(lines, process, k) and not is_lock_line(lines[k]))
    }

    invariant every k in 0..at {
      others.has(k)
        == (is_dumped(lines, process, k)
          and not is_main_thread(lines, process, k)
          and not is_lock_line(lines[k]))
    }

    if text.starts_with("----- ") {
      is_in_dump = text.starts_with(dump_start)
      is_in_main = false
    }

    if not is_in_dump or is_lock_line(text) { continue }
    if text.starts_with(`"`) or text.trim().is_empty() {
      is_in_main = main.is_empty() and text.starts_with(`"main" `)
    }

    if is_in_main { main.push(at) } else { others.push(at) }
  }

  Passages { keyed: main, others: [others] }
}

fn is_lock_line(line: [u8]) -> Bool { is_indented_with(line, "- ") }
