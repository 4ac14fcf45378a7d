// Finds a crash's stacks, and the exception of each.

part stacks_spec

import ./grouping { Calls, Name, calls_on }
import ./mapping { Mapping }
import ./resolve { ResolvedLine }
import ./text { without_indent }
import ./trace_line {
  exception_in, is_class, is_elision, is_heading, is_suppressed, without_thread,
}

pub data Section { exception: Text? = none, frames: List<read ResolvedLine> = [] }

// Finds the report's first stack and its causes. That leaves out suppressed exceptions and the
// stacks of other threads, which differ between occurrences of one crash.
pub fn sections_of(lines: [ResolvedLine], mapping: Mapping) -> List<Section> {
  claim result.size > 0
  claim if result[0].exception is some(name) { is_class(name, mapping) }
  claim stacks_in(result) == crash_of(meanings_of(lines, mapping)).stacks()

  var sections: List<Section> = [Section {}], is_in_stack = true, is_searching = true

  // Until the crash has begun, a heading may be that of its own thread.
  var has_begun = false
  for done, line in lines {
    spec crash = crash_of(meanings_of(lines, mapping)[..done])

    invariant stacks_in(sections) == crash.stacks() and is_in_stack == not crash.has_ended
    invariant is_searching == crash.is_searching and has_begun == crash.has_begun
    invariant not crash.is_over
      and if is_searching { crash.last.frames.is_empty() and not has_begun }

    prove crash_of(meanings_of(lines, mapping)[..done + 1])
      == crash.with_line(meaning_of(line, mapping))
    is_cause = sections.size > 1
    edit section = sections[sections.size - 1]
    if line.frame is not none {
      if is_in_stack { section.frames.push(line) }
      is_searching = false
      has_begun = true
    } else if without_indent(line.bytes).starts_with("at ") {
      continue  // This is a frame that wasn't recognized.
    } else if line.bytes.strip_prefix("Caused by: ") is some(cause) {
      sections.push(Section { exception: exception_in(cause, mapping) })
      is_in_stack = true
      is_searching = false
    } else if is_suppressed(line.bytes) {
      is_in_stack = false
      is_searching = false
    } else if has_begun and is_heading(line.bytes) {
      proof end_is_final(meanings_of(lines, mapping), done + 1)
      break
    } else if not section.frames.is_empty() or (is_cause and is_elision(line.bytes)) {
      is_in_stack = false
    } else if is_searching {
      has_begun = section.consider(without_thread(line.bytes), mapping)
      is_searching = not has_begun
    }
  }

  sections
}

// Takes the line's class if it's the best so far, and returns whether it leaves no doubt. A name
// with no dot does leave some, since a header such as "id: 7" may happen to be a short name.
fn Section.consider(edit self, line: [u8], mapping: Mapping) -> Bool {
  class = exception_in(line, mapping) else return false
  is_likely = is_named_as_exception(class)
  if is_likely or not is_named_as_exception(@exception else "") { @exception = class }
  is_likely and line.cut(':').0.has('.')
}

fn is_named_as_exception(class: Str) -> Bool {
  class.ends_with("Exception") or class.ends_with("Error")
}
