// Says what a restored frame looks like. Only proofs use it.

part of render

pub spec fn rendering(prefix: [u8], frame: Frame, readings: [Reading], mapping: Mapping) -> [u8] {
  lines = lines_of(frame, readings, readings.size, mapping)
  prefix + lines.join(line_break_of(frame) + prefix) + frame.ending
}

spec fn line_break_of(frame: Frame) -> [u8] {
  if frame.ending.ends_with("\r\n") { "\r\n" } else { "\n" }
}

// The lines of the first few readings.
spec fn lines_of(frame: Frame, readings: [Reading], count: Int, mapping: Mapping) -> [[u8]] {
  require count <= readings.size
  decreases count

  if count <= 0 { return [] }
  lines_of(frame, readings, count - 1, mapping)
    + readings[count - 1].map(call => line_of(call, count - 1, readings.size, frame, mapping))
}

spec fn line_of(call: Call, index: Int, count: Int, frame: Frame, mapping: Mapping) -> [u8] {
  claim not result.is_empty()

  frame.indent.bytes
    + label_of(index, count)
    + ("at ".bytes + frame.module_prefix + call.name + "(")
    + (location_of(call, frame, mapping) + ")")
}

spec fn label_of(index: Int, count: Int) -> [u8] {
  if count > 1 { "[{index + 1} of {count}] ".bytes } else { [] }
}

spec fn location_of(call: Call, frame: Frame, mapping: Mapping) -> [u8] {
  file = source_file(call.name, frame, mapping).bytes
  if call.line is some(line) { file + ":{line}" } else { file }
}

// Whether the text has this whole name, as that of a call.
pub spec fn names(text: [u8], frame: Frame, name: [u8]) -> Bool {
  text.contains("at ".bytes + frame.module_prefix + name + "(")
}

pub proof fn names_every_call(prefix: [u8], frame: Frame, readings: [Reading], mapping: Mapping) {
  claim every reading in readings {
    every call in reading {
      names(rendering(prefix, frame, readings, mapping), frame, call.name)
    }
  }

  prove every index in 0..readings.size {
    every at in 0..readings[index].size {
      names(rendering(prefix, frame, readings, mapping), frame, readings[index][at].name)
    }
  } by {
    names_call(prefix, frame, readings, index, at, mapping)
  }
}
