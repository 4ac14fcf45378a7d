// Recognizes what kind of line a trace has, and which class it names.

part trace_line_spec

import ./mapping { Mapping }
import ./resolve { ResolvedLine }
import ./text { is_indented_with, is_number, without_indent }

const cause_prefix = "Caused by: "
const thread_prefix = `Exception in thread "`

pub type LineKind = frame | unrecognized_frame | cause | suppressed | heading | elision | text

pub fn kind_of(line: ResolvedLine) -> LineKind {
  if line.frame is not none { return :frame }
  if without_indent(line.bytes).starts_with("at ") { return :unrecognized_frame }
  if line.bytes.starts_with(cause_prefix) { return :cause }
  if is_suppressed(line.bytes) { return :suppressed }
  if is_heading(line.bytes) { return :heading }
  if is_elision(line.bytes) { :elision } else { :text }
}

// A class's readable name, and whether the line writes that class with a dot.
pub data NamedClass { name: Text, has_dot: Bool }

// Every class in a key is found here. The cost calls this too, since a short name in a report may
// stand for a very long one, which has to be paid for.
pub fn class_named_on(line: [u8], mapping: Mapping) -> NamedClass? {
  text = line.strip_prefix(cause_prefix) else without_thread(line)
  NamedClass { name: try exception_in(text, mapping), has_dot: text.cut(':').0.has('.') }
}

// Java ends a cause's stack with a line such as "... 3 more", which may be all that it has.
pub fn is_elision(line: [u8]) -> Bool {
  claim result == spells_elision(line.trim())

  rest = line.trim().strip_prefix("... ") else return false
  rest.strip_suffix(" more") is some(count) and is_number(count)
}

pub fn is_suppressed(line: [u8]) -> Bool { is_indented_with(line, "Suppressed: ") }

pub fn is_heading(line: [u8]) -> Bool {
  line.starts_with(thread_prefix)
    or (line.starts_with("Thread ") and line.trim_end().ends_with(":"))
}

pub fn without_thread(line: [u8]) -> [u8] {
  rest = line.strip_prefix(thread_prefix) else return line
  rest.cut_bytes(`" `).1 else line
}

// Reads the class from "a.b: message". Any class outside the mapping has to look like
// "java.lang.Error", so that a header such as "Device: Pixel" or "os.name: Linux" isn't taken for
// one.
pub fn exception_in(line: [u8], mapping: Mapping) -> Text? {
  claim if result is some(class) { is_class(class, mapping) }

  // No bytes that a cut took off this line could have made it name another class.
  claim every lost: List<u8> {
    if result is not none and not line.ends_with("\n") {
      (line + lost).cut(':').0 == line.cut(':').0
    }
  }

  (head, message) = line.cut(':')
  if message is none and not line.ends_with("\n") { return none }

  name = try head.trim().utf8()
  if mapping.classes.get(name) is some(class) { return class.name }
  if looks_like_class(name) { name } else { none }
}

// Any character outside ASCII counts as a letter.
fn looks_like_class(name: [u8]) -> Bool {
  claim result == spells_class(name)

  var is_within_part = false
  for byte in name {
    can_begin_part = byte.is_letter() or byte is '_' | '$' or byte >= 0x80
    if not (can_begin_part or (is_within_part and byte is '0'..='9' | '.')) { return false }
    is_within_part = byte != '.'
  }

  name.cut_last('.').1 is some(['A'..='Z', ..])
}
