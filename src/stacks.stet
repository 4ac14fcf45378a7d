// Finds a crash's stacks, and the exception of each.

part stacks_spec

import ./grouping { Calls, Name, calls_on }
import ./mapping { Mapping }
import ./resolve { ResolvedLine }
import ./text { without_indent }
import ./trace_line {
  NamedClass, class_named_on, exception_in, is_class, is_elision, is_heading, is_suppressed,
  kind_of, without_thread,
}

pub data Section { exception: Text? = none, frames: List<read ResolvedLine> = [] }

// Where the reading has got to. Only the first section's exception has to be searched for, since a
// cause's is on its first line.
type Stage = searching | in_stack | past_stack

// Finds the report's first stack and its causes. That leaves out suppressed exceptions and the
// stacks of other threads, which differ between occurrences of one crash.
pub fn sections_of(lines: [ResolvedLine], mapping: Mapping) -> List<Section> {
  claim result.size > 0
  claim if result[0].exception is some(name) { is_class(name, mapping) }
  claim stacks_in(result) == crash_of(meanings_of(lines, mapping)).stacks()

  var sections: List<Section> = [Section {}], stage = Stage.searching

  // Until the crash has begun, a heading may be that of its own thread.
  var has_begun = false
  for done, line in lines {
    spec crash = crash_of(meanings_of(lines, mapping)[..done])

    invariant stacks_in(sections) == crash.stacks() and (stage == :past_stack) == crash.has_ended
    invariant (stage == :searching) == crash.is_searching and has_begun == crash.has_begun
    invariant not crash.is_over
    invariant if stage == :searching {
      crash.earlier.is_empty() and crash.last.frames.is_empty() and not has_begun
    }

    prove crash_of(meanings_of(lines, mapping)[..done + 1])
      == crash.with_line(meaning_of(line, mapping))
    is_cause = sections.size > 1
    edit section = sections[sections.size - 1]
    match kind_of(line) {
      :frame => {
        has_begun = true
        if stage != :past_stack {
          section.frames.push(line)
          stage = :in_stack
        }
      }
      :unrecognized_frame => {}
      :cause => {
        sections.push(Section { exception: class_named_on(line.bytes, mapping)?.name })
        stage = :in_stack
      }
      :suppressed => stage = :past_stack
      :heading if has_begun => {
        proof end_is_final(meanings_of(lines, mapping), done + 1)
        break
      }
      :elision if is_cause => stage = :past_stack
      :heading | :elision | :text => if not section.frames.is_empty() {
        stage = :past_stack
      } else if stage == :searching and class_named_on(line.bytes, mapping) is some(class) {
        if ends_the_search(class) {
          has_begun = true
          stage = :in_stack
        }

        if outranks(class.name, section.exception) { section.exception = class.name }
      }
    }
  }

  sections
}

// A name with no dot leaves some doubt, since a header such as "id: 7" may happen to be a short
// name.
fn ends_the_search(class: NamedClass) -> Bool {
  class.has_dot and is_named_as_exception(class.name)
}

// A later class wins, unless only the earlier one is named as an exception.
fn outranks(later: Str, earlier: Str?) -> Bool {
  is_named_as_exception(later) or not is_named_as_exception(earlier else "")
}

fn is_named_as_exception(class: Str) -> Bool {
  class.ends_with("Exception") or class.ends_with("Error")
}
