// Small tests of a line's text, which several kinds of line share.

pub const spaces = ascii_set(" \t")

pub fn is_number(text: [u8]) -> Bool { not text.is_empty() and text.all(byte => byte.is_digit()) }

pub fn without_indent(line: [u8]) -> [u8] { line[line.skip(0, spaces)..] }

// Whether the line has an indent, and these words straight after it.
pub fn is_indented_with(line: [u8], words: Str) -> Bool {
  text = without_indent(line)
  text.size < line.size and text.starts_with(words)
}
