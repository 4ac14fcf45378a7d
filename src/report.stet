// Restores one whole report.

part proofs/report

import ./build { all_name, build_of, build_on }
import ./format { Format, format_of }
import ./frame { Frame }
import ./frame_spec { is_a_vendors }
import ./grouping { ResolvedLine, Summary, is_class, summarize, summarize_hang }
import ./layout { Layout, Passage, layout_of }
import ./layout_spec { ascends_below, crashed_by, is_logged_crash, is_read, is_the_apps, writer_at }
import ./mapping { Entry, LineNumber, Mapping }
import ./prefix { Prefix }
import ./render { names, names_every_call, render, rendering }
import ./resolve { Reading, are_from_mapping, may_be_in, resolve, shows_all_possible }

pub data Restored { text: List<u8>, summary: Summary? }

pub fn restore(report: [u8], mapping: Mapping) -> Restored {
  proved require build_of(report) is :named(build) and build == mapping.build

  spec laid_out = layout_of(report.split_inclusive('\n'))

  // The text has one part for each line, in order, and only the app's frames change.
  claim any parts: List<Part> {
    parts.size == laid_out.lines.size
      and result.text == joined(laid_out.lines, parts)
      and keeps_other_text(laid_out, parts)
      and restores_frames(laid_out, laid_out.passages.crash, parts, mapping)
      and every passage in laid_out.passages.others {
        restores_frames(laid_out, passage, parts, mapping)
      }
  }

  // An exception may be logged, so no other text of a report can become one.
  claim if result.summary?.exception is some(name) { is_class(name, mapping) }

  claim layout_of(report.split_inclusive('\n')) returns _
  claim resolve_lines(laid_out, laid_out.passages.crash, mapping) returns _
  claim result.summary == summary_of(
    resolve_lines(laid_out, laid_out.passages.crash, mapping),
    laid_out.format,
    mapping,
  )

  layout = layout_of(report.split_inclusive('\n'))
  crash = resolve_lines(layout, layout.passages.crash, mapping)

  // This comes first, so that its copies of the names are freed before the text is built.
  summary = summary_of(crash, layout.format, mapping)

  var parts = List<Part>.filled(layout.lines.size, none)
  write_frames(edit parts, layout, layout.passages.crash, crash, mapping)
  for done, passage in layout.passages.others {
    invariant keeps_other_text(layout, parts)
    invariant restores_frames(layout, layout.passages.crash, parts, mapping)
    invariant every k in 0..done {
      restores_frames(layout, layout.passages.others[k], parts, mapping)
    }

    write_frames(edit parts, layout, passage, resolve_lines(layout, passage, mapping), mapping)
  }

  Restored { text: join(layout.lines, parts), summary }
}

// No other app, writer or thread can change a key or an exception, and nor can a line's prefix.
pub proof fn only_the_crash_counts(a: [u8], b: [u8], mapping: Mapping) {
  spec first = layout_of(a.split_inclusive('\n'))
  spec second = layout_of(b.split_inclusive('\n'))

  require build_of(a) == :named(mapping.build), build_of(b) == :named(mapping.build)
  require (first.format is :hang(_)) == (second.format is :hang(_))
  require crash_text(first) == crash_text(second)

  claim restore(a, mapping).summary == restore(b, mapping).summary

  prove frames_on(first, first.passages.crash) == frames_on(second, second.passages.crash)
  if resolve_lines(first, first.passages.crash, mapping) returns ours
      and resolve_lines(second, second.passages.crash, mapping) returns theirs {
    prove ours.size == theirs.size
    prove every i, line in ours {
      line.bytes == crash_text(first)[i] and theirs[i].bytes == crash_text(second)[i]
    }

    prove every i, line in ours { line.frame == theirs[i].frame }
    prove every i, line in ours { line.readings == theirs[i].readings }
    prove identical(ours, theirs)
  }
}

// A capture that names its build gains nothing by a line of the backend's below `Format:`.
pub proof fn adding_the_build_changes_no_key(a: [u8], b: [u8], mapping: Mapping) {
  spec lines = a.split_inclusive('\n')
  spec longer = b.split_inclusive('\n')

  require format_of(lines) is :logcat(_), build_of(a) == :named(mapping.build)
  require has_added_build(longer, lines), build_on(longer[2], :plain) == mapping.build

  claim build_of(b) == build_of(a)
  claim restore(a, mapping).summary == restore(b, mapping).summary

  added_build_agrees(longer, lines, mapping.build)
  if layout_of(lines) returns _ and layout_of(longer) returns _ {
    added_build_keeps_the_crash(longer, lines)
    only_the_crash_counts(a, b, mapping)
  }
}

spec fn has_added_build(longer: [[u8]], lines: [[u8]]) -> Bool {
  lines.size >= 2
    and longer.size == lines.size + 1
    and longer[2].starts_with("Build:")
    and every at, line in lines {
      longer[if at < 2 { at } else { at + 1 }] == line
    }
}

spec fn crash_text(layout: Layout) -> [[u8]] {
  layout.passages.crash.map(at => layout.line(at).text)
}

fn summary_of(crash: [ResolvedLine], format: Format, mapping: Mapping) -> Summary? {
  claim (result is none) == crash.is_empty()
  claim if result is some(summary) {
    summary == if format is :hang(_) { summarize_hang(crash) } else { summarize(crash, mapping) }
  }

  if crash.is_empty() { return none }
  match format {
    :plain | :logcat(_) => summarize(crash, mapping)
    :hang(_) => summarize_hang(crash)
  }
}

// What a line becomes, or none if it stays as it is.
type Part = List<u8>?

fn join(lines: [[u8]], parts: [Part]) -> List<u8> {
  require parts.size == lines.size
  claim result == joined(lines, parts)

  // A text that grew line by line could take twice the memory.
  var text = List<u8>(), size: i128 = 0
  for at, line in lines { size += parts[at]?.size else line.size }
  if Size.of(size) is some(room) { text.reserve_exact(room) }

  for at, line in lines {
    if parts[at] is some(part) { text.extend(part) } else { text.extend(line) }
  }

  text
}

spec fn joined(lines: [[u8]], parts: [Part]) -> [u8] {
  range_list(0, lines.size).flat_map(at => {
    if parts.get(at) is some(some(part)) { part } else { lines[at] }
  })
}

spec fn keeps_other_text(layout: Layout, parts: [Part]) -> Bool {
  parts.size == layout.lines.size and every at, part in parts {
    part is none or (is_the_apps(layout.lines, at) and layout.line(at).frame() is not none)
  }
}

spec fn restores_frames(layout: Layout, passage: Passage, parts: [Part], mapping: Mapping) -> Bool {
  parts.size == layout.lines.size
    and ascends_below(passage, parts.size)
    and every i, at in passage {
      restores_frame(parts[at], layout.line(at).prefix, i, frames_on(layout, passage), mapping)
    }
}

// A frame of a mapped class gives way to its readings, and any other stays as it is. So does
// another vendor's, whatever the mapping lists.
spec fn restores_frame(
  part: Part,
  prefix: [u8],
  at: Int,
  frames: [Frame?],
  mapping: Mapping,
) -> Bool {
  require 0 <= at < frames.size

  if frames[at] is some(frame) and mapping.classes.has(frame.class) and not is_a_vendors(frame) {
    part is some(text)
      and names_all_possible(text, at, frames, mapping)
      and any readings: List<Reading> {
        text == rendering(prefix, frame, readings, mapping)
          and shows_all_possible(readings, at, frames, mapping)
          and are_from_mapping(readings, frame, mapping)
      }
  } else {
    part is none
  }
}

// No method that the app may have been in is missing from the text, even if it was inlined.
spec fn names_all_possible(text: [u8], at: Int, frames: [Frame?], mapping: Mapping) -> Bool {
  require 0 <= at < frames.size

  every entry: Entry {
    every line: LineNumber? {
      if frames[at] is some(frame) and may_be_in(entry, line, at, frames, mapping) {
        every origin in entry.origins { names(text, frame, origin.name) }
      }
    }
  }
}

spec fn frames_on(layout: Layout, passage: Passage) -> [Frame?] {
  require ascends_below(passage, layout.lines.size)

  passage.map(at => layout.line(at).frame())
}

fn resolve_lines(layout: Layout, passage: Passage, mapping: Mapping) -> List<ResolvedLine> {
  proved require ascends_below(passage, layout.lines.size)
  claim resolves(result, layout, passage, mapping)
  claim result.map(line => line.readings) == resolve(frames_on(layout, passage), mapping)

  frames = passage.map(at => layout.line(at).frame())
  var resolved = List<ResolvedLine>()
  resolved.reserve(passage.size)
  for i, readings in take resolve(frames, mapping) {
    resolved.push(ResolvedLine { bytes: layout.line(passage[i]).text, frame: frames[i], readings })
  }

  resolved
}

spec fn resolves(
  resolved: [ResolvedLine],
  layout: Layout,
  passage: Passage,
  mapping: Mapping,
) -> Bool {
  ascends_below(passage, layout.lines.size)
    and resolved.size == passage.size
    and every i, at in passage {
      resolved[i].bytes == layout.line(at).text
        and resolved[i].frame == layout.line(at).frame()
        and shows_all_possible(resolved[i].readings, i, frames_on(layout, passage), mapping)
        and are_from_mapping(resolved[i].readings, resolved[i].frame, mapping)
    }
}

// This frees each line's readings once they're written.
fn write_frames(
  edit parts: [Part],
  layout: Layout,
  passage: Passage,
  take resolved: List<ResolvedLine>,
  mapping: Mapping,
) {
  proved require resolves(resolved, layout, passage, mapping)
  proved require keeps_other_text(layout, parts)
    and every at in passage { is_the_apps(layout.lines, at) }
  claim keeps_other_text(layout, parts) and restores_frames(layout, passage, parts, mapping)
  claim every at in 0..parts.size { passage.has(at) or parts[at] == (old parts)[at] }

  spec frames = frames_on(layout, passage)
  for i, line in take resolved {
    invariant every k in 0..i {
      restores_frame(parts[passage[k]], layout.line(passage[k]).prefix, k, frames, mapping)
    }

    prefix = layout.line(passage[i]).prefix
    part = restore_line(prefix, line, mapping)
    prove line.frame == frames[i] and shows_all_possible(line.readings, i, frames, mapping)
    prove if part is some(text) { names_all_possible(text, i, frames, mapping) } by {
      if line.frame is some(frame) { names_every_call(prefix, frame, line.readings, mapping) }
    }

    prove restores_frame(part, prefix, i, frames, mapping)
    parts[passage[i]] = part
  }
}

fn restore_line(prefix: [u8], line: ResolvedLine, mapping: Mapping) -> Part {
  claim if line.frame is some(frame) and not line.readings.is_empty() {
    result is some(text) and text == rendering(prefix, frame, line.readings, mapping)
  } else {
    result is none
  }

  if line.frame is some(frame) and not line.readings.is_empty() {
    render(prefix, frame, line.readings, mapping)
  } else {
    none
  }
}
