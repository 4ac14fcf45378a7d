// Finds the app's lines in a logcat capture.

import ./layout { Passage, Passages }
import ./prefix { Prefix, Writer }

// Each writer has a passage. The crash is split off from its writer's, which parts no neighbors,
// since its first line isn't a frame.
pub fn passages_of_capture(lines: [[u8]], process: [u8]) -> Passages {
  var crash: Passage = [], others = Map<Writer, Passage>(), crashed: Writer? = none
  for at, line in lines {
    prefix = Prefix.parse(line) else continue
    if prefix.process != process { continue }

    writer = prefix.writer
    if crashed is none and line[prefix.size..].starts_with("FATAL EXCEPTION:") { crashed = writer }
    if crashed == writer { crash.push(at) } else { others.get_or_insert(writer, []).push(at) }
  }

  Passages { crash, others: others.values() }
}
