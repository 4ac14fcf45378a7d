// Lemmas for `names_every_call`.

part of render

proof fn contains_middle(before: [u8], middle: [u8], after: [u8]) {
  claim (before + middle + after).contains(middle)

  prove appears_at(before + middle + after, middle, before.size)
}

proof fn still_contains(before: [u8], middle: [u8], after: [u8], wanted: [u8]) {
  require middle.contains(wanted)
  claim (before + middle + after).contains(wanted)

  prove every at in 0..middle.size + 1 {
    if appears_at(middle, wanted, at) {
      appears_at(before + middle + after, wanted, before.size + at)
    }
  }
}

proof fn join_contains(lines: [[u8]], separator: [u8], at: Int, wanted: [u8]) {
  require 0 <= at < lines.size, lines[at].contains(wanted)
  decreases lines.size
  claim lines.join(separator).contains(wanted)

  earlier = lines[..lines.size - 1]
  if at < earlier.size {
    join_contains(earlier, separator, at, wanted)
    still_contains([], earlier.join(separator), separator + lines[earlier.size], wanted)
  } else {
    still_contains(earlier.join(separator) + separator, lines[at], [], wanted)
  }
}

proof fn earlier_lines_stay(
  frame: Frame,
  readings: [Reading],
  few: Int,
  more: Int,
  mapping: Mapping,
) {
  require 0 <= few <= more <= readings.size
  decreases more
  claim lines_of(frame, readings, few, mapping)
    .is_prefix_of(lines_of(frame, readings, more, mapping))

  if few < more { earlier_lines_stay(frame, readings, few, more - 1, mapping) }
}

proof fn names_call(frame: Frame, readings: [Reading], index: Int, at: Int, mapping: Mapping) {
  require 0 <= index < readings.size, 0 <= at < readings[index].size
  claim names(rendering(frame, readings, mapping), frame, readings[index][at].name)

  call = readings[index][at]
  wanted = "at ".bytes + frame.module_prefix + call.name + "("
  lines = lines_of(frame, readings, readings.size, mapping)
  position = lines_of(frame, readings, index, mapping).size + at
  earlier_lines_stay(frame, readings, index + 1, readings.size, mapping)
  prove lines[position] == line_of(call, index, readings.size, frame, mapping)
  contains_middle(
    frame.indent.bytes + label_of(index, readings.size),
    wanted,
    location_of(call, frame, mapping) + ")",
  )
  join_contains(lines, line_break_of(frame), position, wanted)
  still_contains([], lines.join(line_break_of(frame)), frame.ending, wanted)
}
