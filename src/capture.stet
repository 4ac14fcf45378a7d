// Finds the app's lines in a logcat capture.

import ./layout { Passage, Passages }
import ./layout_spec {
  are_laid_out, ascends_below, crashed_by, is_logged_crash, is_read, writer_at,
}
import ./prefix { Prefix, Writer }

// Each writer has a passage. The crash is split off from its writer's, which parts no neighbors,
// since its first line isn't a frame.
pub fn passages_of_capture(lines: [[u8]], process: [u8]) -> Passages {
  claim are_laid_out(result, lines.size)
  claim every at in 0..lines.size {
    is_read(result, at) == (writer_at(lines, process, at) is not none)
  }

  claim every at in 0..lines.size { result.keyed.has(at) == is_logged_crash(lines, process, at) }

  // No passage mixes two writers, or leaves out a line of its writer's that's not in the crash.
  claim every passage in result.others {
    any writer: Writer { is_passage_of(writer, passage, lines, process, lines.size) }
  }

  var crash: Passage = [], others = Map<Writer, Passage>(), crashed: Writer? = none
  for at, line in lines {
    invariant crashed == crashed_by(lines, process, at - 1)
    invariant ascends_below(crash, at)
      and every k in 0..at { crash.has(k) == is_logged_crash(lines, process, k) }
    invariant every each, passage in others { is_passage_of(each, passage, lines, process, at) }
    invariant every k in 0..at {
      if writer_at(lines, process, k) is some(each) {
        is_logged_crash(lines, process, k) or others.has(each)
      }
    }

    prefix = Prefix.parse(line) else continue
    if prefix.process != process { continue }

    writer = prefix.writer
    if crashed is none and line[prefix.size..].starts_with("FATAL EXCEPTION:") { crashed = writer }
    if crashed == writer { crash.push(at) } else { others.get_or_insert(writer, []).push(at) }
  }

  Passages { keyed: crash, others: others.values() }
}

spec fn is_passage_of(
  writer: Writer,
  passage: [Int],
  lines: [[u8]],
  process: [u8],
  count: Int,
) -> Bool {
  ascends_below(passage, count) and every at in 0..count {
    passage.has(at)
      == (writer_at(lines, process, at) == writer and not is_logged_crash(lines, process, at))
  }
}
