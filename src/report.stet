// Restores one whole report.

part report_spec, proofs/report

import ./build { all_name, build_of, build_on }
import ./format { Format, format_of }
import ./frame { Frame }
import ./frame_spec { is_a_vendors }
import ./grouping { Summary, summarize, summarize_hang }
import ./layout { Layout, Passage, layout_of }
import ./layout_spec { ascends_below, crashed_by, is_the_apps }
import ./mapping { Entry, LineNumber, Mapping }
import ./prefix { Prefix }
import ./render { names, names_every_call, render, rendering }
import ./resolve { Reading, ResolvedLine, are_from_mapping, may_be_in, resolve, shows_all_possible }
import ./trace_line { is_class }

pub data Restored { text: List<u8>, summary: Summary? }

// What a line becomes, or none if it stays as it is.
type Replacement = List<u8>?

pub fn restore(report: [u8], mapping: Mapping) -> Restored {
  proved require build_of(report) is :named(build) and build == mapping.build

  spec laid_out = layout_of(report.split_inclusive('\n'))

  // The text has each line or its replacement, in order, and only the app's frames are replaced.
  claim any replacements: List<Replacement> {
    replacements.size == laid_out.lines.size
      and result.text == joined(laid_out.lines, replacements)
      and keeps_other_text(laid_out, replacements)
      and restores_frames(laid_out, laid_out.passages.keyed, replacements, mapping)
      and every passage in laid_out.passages.others {
        restores_frames(laid_out, passage, replacements, mapping)
      }
  }

  // An exception may be logged, so no other text of a report can become one.
  claim if result.summary?.exception is some(name) { is_class(name, mapping) }

  // A function's claims only hold of a call that returns. The first two here say that these calls
  // do, so that the laws in report_spec.stet can use their claims to compare two summaries.
  claim layout_of(report.split_inclusive('\n')) returns _
  claim resolve_lines(laid_out, laid_out.passages.keyed, mapping) returns _
  claim result.summary == summary_of(
    resolve_lines(laid_out, laid_out.passages.keyed, mapping),
    laid_out.format,
    mapping,
  )

  layout = layout_of(report.split_inclusive('\n'))
  keyed = resolve_lines(layout, layout.passages.keyed, mapping)

  // This comes first, so that its copies of the names are freed before the text is built.
  summary = summary_of(keyed, layout.format, mapping)

  var replacements = List<Replacement>.filled(layout.lines.size, none)
  write_frames(edit replacements, layout, layout.passages.keyed, keyed, mapping)
  for done, passage in layout.passages.others {
    // Writing one passage undoes nothing that holds of the others.
    invariant keeps_other_text(layout, replacements)
    invariant restores_frames(layout, layout.passages.keyed, replacements, mapping)
    invariant every k in 0..done {
      restores_frames(layout, layout.passages.others[k], replacements, mapping)
    }

    write_frames(
      edit replacements,
      layout,
      passage,
      resolve_lines(layout, passage, mapping),
      mapping,
    )
  }

  Restored { text: join(layout.lines, replacements), summary }
}

fn summary_of(keyed: [ResolvedLine], format: Format, mapping: Mapping) -> Summary? {
  claim (result is none) == keyed.is_empty()
  claim if result is some(summary) {
    summary == if format is :hang(_) { summarize_hang(keyed) } else { summarize(keyed, mapping) }
  }

  if keyed.is_empty() { return none }
  match format {
    :plain | :logcat(_) => summarize(keyed, mapping)
    :hang(_) => summarize_hang(keyed)
  }
}

fn join(lines: [[u8]], replacements: [Replacement]) -> List<u8> {
  require replacements.size == lines.size
  claim result == joined(lines, replacements)

  // A text that grew line by line could take twice the memory.
  var text = List<u8>(), size: i128 = 0
  for at, line in lines { size += replacements[at]?.size else line.size }
  if Size.of(size) is some(room) { text.reserve_exact(room) }

  for at, line in lines {
    if replacements[at] is some(replacement) { text.extend(replacement) } else { text.extend(line) }
  }

  text
}

fn resolve_lines(layout: Layout, passage: Passage, mapping: Mapping) -> List<ResolvedLine> {
  proved require ascends_below(passage, layout.lines.size)
  claim resolves(result, layout, passage, mapping)
  claim result.map(line => line.readings) == resolve(frames_on(layout, passage), mapping)

  frames = passage.map(at => layout.frame(at))
  var resolved = List<ResolvedLine>()
  resolved.reserve(passage.size)
  for i, readings in take resolve(frames, mapping) {
    resolved.push(ResolvedLine { bytes: layout.line(passage[i]).text, frame: frames[i], readings })
  }

  resolved
}

// This frees each line's readings once they're written.
fn write_frames(
  edit replacements: [Replacement],
  layout: Layout,
  passage: Passage,
  take resolved: List<ResolvedLine>,
  mapping: Mapping,
) {
  proved require resolves(resolved, layout, passage, mapping)
  proved require keeps_other_text(layout, replacements)
    and every at in passage { is_the_apps(layout.lines, at) }
  claim keeps_other_text(layout, replacements)
    and restores_frames(layout, passage, replacements, mapping)
  claim every at in 0..replacements.size {
    passage.has(at) or replacements[at] == (old replacements)[at]
  }

  spec frames = frames_on(layout, passage)
  for i, line in take resolved {
    invariant every k in 0..i {
      restores_frame(replacements[passage[k]], layout.line(passage[k]).prefix, k, frames, mapping)
    }

    prefix = layout.line(passage[i]).prefix
    replacement = restore_line(prefix, line, mapping)
    prove line.frame == frames[i] and shows_all_possible(line.readings, i, frames, mapping)
    prove if replacement is some(text) { names_all_possible(text, i, frames, mapping) } by {
      if line.frame is some(frame) { names_every_call(prefix, frame, line.readings, mapping) }
    }

    replacements[passage[i]] = replacement
  }
}

fn restore_line(prefix: [u8], line: ResolvedLine, mapping: Mapping) -> Replacement {
  claim if line.frame is some(frame) and not line.readings.is_empty() {
    result is some(text) and text == rendering(prefix, frame, line.readings, mapping)
  } else {
    result is none
  }

  if line.frame is some(frame) and not line.readings.is_empty() {
    render(prefix, frame, line.readings, mapping)
  } else {
    none
  }
}
