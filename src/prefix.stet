// Recognizes what logcat puts before a line, such as "01-07 10:00:00.123  4242  4260 W Bank    : ".

import ./text { is_number }

pub data Prefix { size: Size, process: [u8], writer: Writer }

// The tag is without the spaces that pad it.
pub data Writer { thread: [u8], tag: [u8] }

pub fn Prefix.parse(line: [u8]) -> Prefix? {
  claim if result is some(prefix) { prefix.size <= line.size }

  size = try prefix_size(line)
  (date, after_date) = try cut_field(line[..size - 2])
  (time, after_time) = try cut_field(after_date)
  (process, after_process) = try cut_field(after_time)
  (thread, after_thread) = try cut_field(after_process)
  (level, padded_tag) = try cut_field(after_thread)

  if not (has_shape(date, "00-00") and has_shape(time, "00:00:00.000")) { return none }
  if not (is_number(process) and is_number(thread)) { return none }
  if level is not ['V' | 'D' | 'I' | 'W' | 'E' | 'F'] or padded_tag.is_empty() { return none }
  Prefix { size, process, writer: Writer { thread, tag: padded_tag.trim_end_chars(" ") } }
}

// Where the line's prefix ends, supposing that it has one.
pub fn prefix_size(line: [u8]) -> Size? { (try line.find_bytes(": ")) + 2 }

// Returns what stands before the first run of spaces, and what stands after it.
fn cut_field(text: [u8]) -> ([u8], [u8])? {
  (field, some(rest)) = text.cut(' ') else return none
  (field, rest.trim_start_chars(" "))
}

// A 0 in the shape stands for any digit.
fn has_shape(text: [u8], shape: [u8]) -> Bool {
  text.size == shape.size and every at, byte in text {
    if shape[at] == '0' { byte.is_digit() } else { byte == shape[at] }
  }
}
