// Recognizes the lines of a trace that aren't frames, and the classes that they name.

part trace_line_spec

import ./mapping { Mapping }
import ./text { is_indented_with, is_number }

const thread_prefix = `Exception in thread "`

pub fn class_named_on(line: [u8], mapping: Mapping) -> Text? {
  exception_in(line.strip_prefix("Caused by: ") else without_thread(line), mapping)
}

// Java ends a cause's stack with a line such as "... 3 more", which may be all that it has.
pub fn is_elision(line: [u8]) -> Bool {
  claim result == spells_elision(line.trim())

  rest = line.trim().strip_prefix("... ") else return false
  rest.strip_suffix(" more") is some(count) and is_number(count)
}

pub fn is_suppressed(line: [u8]) -> Bool { is_indented_with(line, "Suppressed: ") }

pub fn is_heading(line: [u8]) -> Bool {
  line.starts_with(thread_prefix)
    or (line.starts_with("Thread ") and line.trim_end().ends_with(":"))
}

pub fn without_thread(line: [u8]) -> [u8] {
  rest = line.strip_prefix(thread_prefix) else return line
  rest.cut_bytes(`" `).1 else line
}

// Reads the class from "a.b: message". Any class outside the mapping has to look like
// "java.lang.Error", so that a header such as "Device: Pixel" or "os.name: Linux" isn't taken for
// one.
pub fn exception_in(line: [u8], mapping: Mapping) -> Text? {
  claim if result is some(class) { is_class(class, mapping) }

  // No bytes that a cut took off this line could have made it name another class.
  claim every lost: List<u8> {
    if result is not none and not line.ends_with("\n") {
      (line + lost).cut(':').0 == line.cut(':').0
    }
  }

  (head, message) = line.cut(':')
  if message is none and not line.ends_with("\n") { return none }

  name = try head.trim().utf8()
  if mapping.classes.get(name) is some(class) { return class.name }
  if looks_like_class(name) { name } else { none }
}

// Any character outside ASCII counts as a letter.
fn looks_like_class(name: [u8]) -> Bool {
  claim result == spells_class(name)

  var is_within_part = false
  for byte in name {
    can_begin_part = byte.is_letter() or byte is '_' | '$' or byte >= 0x80
    if not (can_begin_part or (is_within_part and byte is '0'..='9' | '.')) { return false }
    is_within_part = byte != '.'
  }

  name.cut_last('.').1 is some(['A'..='Z', ..])
}
