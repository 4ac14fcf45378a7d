// Reads the line that says what kind of upload a report is.

import ./text { is_number }

// A capture and a hang each have the app's process number, as it was written.
pub type Format = plain | logcat([u8]) | hang([u8])

// The first line is the begin marker.
pub fn format_of(lines: [[u8]]) -> Format {
  line = lines.get(1) else return :plain
  if number_after("Format: logcat ", line) is some(process) { return :logcat(process) }
  if number_after("Format: hang ", line) is some(process) { return :hang(process) }
  :plain
}

fn number_after(words: Str, line: [u8]) -> [u8]? {
  from line

  number = try line.trim_end().strip_prefix(words)
  if is_number(number) { number } else { none }
}
