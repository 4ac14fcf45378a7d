// Recognizes a line of a stack trace, such as "\tat a.b.c(SourceFile:12)".

import ./mapping { LineNumber, parse_line_number }

pub data Frame {
  indent: Str,
  // The class loader and module that a JVM may print before the class, as in "app//".
  module_prefix: Str,
  class: Str,
  method: Str,
  // A file's name, or words such as "Unknown Source".
  file: Str,
  line: LineNumber?,
  // The space at the end, including the line break if there is one.
  ending: Str,
}

const spaces = ascii_set(" \t")
const parentheses = ascii_set("()")

// Only a line that holds a whole frame and nothing else is recognized, so that a message which
// quotes a frame stays as it was written.
pub fn Frame.parse(bytes: [u8]) -> Frame? {
  text = try bytes.utf8()
  content = text.trim_end()
  indent = content[..content.skip(0, spaces)]
  call = try (try content[indent.size..].strip_prefix("at ")).strip_suffix(")")

  (path, some(location)) = call.cut('(') else return none
  if path.find_in(spaces) is not none or location.find_in(parentheses) is not none { return none }

  name_start = if path.find_last('/') is some(slash) { slash + 1 } else { 0 }
  (class, some(method)) = path[name_start..].cut_last('.') else return none
  if class.is_empty() or method.is_empty() { return none }

  (file, line) = try parse_location(location)
  Frame {
    indent,
    module_prefix: path[..name_start],
    class,
    method,
    file,
    line,
    ending: text[content.size..],
  }
}

fn parse_location(location: Str) -> (Str, LineNumber?)? {
  (file, some(number)) = location.cut_last(':') else return (location, none)

  // These are Java's numbers for an unknown line and for a native method.
  if number is "-1" | "-2" { return (file, none) }
  (file, try parse_line_number(number))
}
