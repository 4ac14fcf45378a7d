// Lemmas for `names_every_call`.

part of render

proof fn earlier_lines_stay(
  frame: Frame,
  readings: [Reading],
  few: Int,
  more: Int,
  mapping: Mapping,
) {
  require 0 <= few <= more <= readings.size
  decreases more
  claim lines_of(frame, readings, few, mapping)
    .is_prefix_of(lines_of(frame, readings, more, mapping))

  if few < more { earlier_lines_stay(frame, readings, few, more - 1, mapping) }
}

proof fn names_call(
  prefix: [u8],
  frame: Frame,
  readings: [Reading],
  index: Int,
  at: Int,
  mapping: Mapping,
) {
  require 0 <= index < readings.size, 0 <= at < readings[index].size
  claim names(rendering(prefix, frame, readings, mapping), frame, readings[index][at].name)

  earlier_lines_stay(frame, readings, index + 1, readings.size, mapping)
}
