// Says what a restored report's text is made of, and has two laws about its key. Only proofs use
// it.

part of report

spec fn joined(lines: [[u8]], replacements: [Replacement]) -> [u8] {
  range_list(0, lines.size).flat_map(at => {
    if replacements.get(at) is some(some(replacement)) { replacement } else { lines[at] }
  })
}

spec fn keeps_other_text(layout: Layout, replacements: [Replacement]) -> Bool {
  replacements.size == layout.lines.size and every at, replacement in replacements {
    replacement is none or (is_the_apps(layout.lines, at) and layout.frame(at) is not none)
  }
}

spec fn restores_frames(
  layout: Layout,
  passage: Passage,
  replacements: [Replacement],
  mapping: Mapping,
) -> Bool {
  replacements.size == layout.lines.size
    and ascends_below(passage, replacements.size)
    and every i, at in passage {
      restores_frame(
        replacements[at],
        layout.line(at).prefix,
        i,
        frames_on(layout, passage),
        mapping,
      )
    }
}

// A frame of a mapped class gives way to its readings, and any other stays as it is. So does
// another vendor's, whatever the mapping lists.
spec fn restores_frame(
  replacement: Replacement,
  prefix: [u8],
  at: Int,
  frames: [Frame?],
  mapping: Mapping,
) -> Bool {
  require 0 <= at < frames.size

  if frames[at] is some(frame) and mapping.classes.has(frame.class) and not is_a_vendors(frame) {
    replacement is some(text)
      and names_all_possible(text, at, frames, mapping)
      and any readings: List<Reading> {
        text == rendering(prefix, frame, readings, mapping)
          and shows_all_possible(readings, at, frames, mapping)
          and are_from_mapping(readings, frame, mapping)
      }
  } else {
    replacement is none
  }
}

// No method that the app may have been in is missing from the text, even if it was inlined.
spec fn names_all_possible(text: [u8], at: Int, frames: [Frame?], mapping: Mapping) -> Bool {
  require 0 <= at < frames.size

  every entry: Entry {
    every line: LineNumber? {
      if frames[at] is some(frame) and may_be_in(entry, line, at, frames, mapping) {
        every origin in entry.origins { names(text, frame, origin.name) }
      }
    }
  }
}

spec fn frames_on(layout: Layout, passage: Passage) -> [Frame?] {
  require ascends_below(passage, layout.lines.size)

  passage.map(at => layout.frame(at))
}

spec fn resolves(
  resolved: [ResolvedLine],
  layout: Layout,
  passage: Passage,
  mapping: Mapping,
) -> Bool {
  ascends_below(passage, layout.lines.size)
    and resolved.size == passage.size
    and every i, at in passage {
      resolved[i].bytes == layout.line(at).text
        and resolved[i].frame == layout.frame(at)
        and shows_all_possible(resolved[i].readings, i, frames_on(layout, passage), mapping)
        and are_from_mapping(resolved[i].readings, resolved[i].frame, mapping)
    }
}

// No other app, writer or thread can change a key or an exception, and nor can a line's prefix.
pub proof fn only_the_keyed_text_counts(a: [u8], b: [u8], mapping: Mapping) {
  spec first = layout_of(a.split_inclusive('\n'))
  spec second = layout_of(b.split_inclusive('\n'))

  require build_of(a) == :named(mapping.build), build_of(b) == :named(mapping.build)
  require (first.format is :hang(_)) == (second.format is :hang(_))
  require keyed_text(first) == keyed_text(second)

  claim restore(a, mapping).summary == restore(b, mapping).summary

  prove frames_on(first, first.passages.keyed) == frames_on(second, second.passages.keyed)
  if resolve_lines(first, first.passages.keyed, mapping) returns ours
      and resolve_lines(second, second.passages.keyed, mapping) returns theirs {
    prove ours.size == theirs.size
    prove every i, line in ours {
      line.bytes == keyed_text(first)[i] and theirs[i].bytes == keyed_text(second)[i]
    }

    prove every i, line in ours { line.frame == theirs[i].frame }
    prove every i, line in ours { line.readings == theirs[i].readings }
    prove identical(ours, theirs)
  }
}

// A capture that names its build gains nothing by a line of the backend's below `Format:`.
pub proof fn adding_the_build_changes_no_key(a: [u8], b: [u8], mapping: Mapping) {
  spec lines = a.split_inclusive('\n')
  spec longer = b.split_inclusive('\n')

  require format_of(lines) is :logcat(_), build_of(a) == :named(mapping.build)
  require has_added_build(longer, lines), build_on(longer[2], :plain) == mapping.build

  claim build_of(b) == build_of(a)
  claim restore(a, mapping).summary == restore(b, mapping).summary

  added_build_agrees(longer, lines, mapping.build)
  if layout_of(lines) returns _ and layout_of(longer) returns _ {
    added_build_keeps_the_crash(longer, lines)
    only_the_keyed_text_counts(a, b, mapping)
  }
}

spec fn has_added_build(longer: [[u8]], lines: [[u8]]) -> Bool {
  lines.size >= 2
    and longer.size == lines.size + 1
    and longer[2].starts_with("Build:")
    and every at, line in lines {
      longer[if at < 2 { at } else { at + 1 }] == line
    }
}

spec fn keyed_text(layout: Layout) -> [[u8]] {
  layout.passages.keyed.map(at => layout.line(at).text)
}
