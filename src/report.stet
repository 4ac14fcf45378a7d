// Restores one whole report.

import ./format { Format, format_of }
import ./frame { Frame }
import ./grouping { ResolvedLine, Summary, summarize, summarize_hang }
import ./layout { Layout, Line, layout_of }
import ./mapping { Entry, LineNumber, Mapping }
import ./render { names, names_every_call, render, rendering }
import ./resolve { Reading, are_from_mapping, may_be_in, resolve, shows_all_possible }

pub type Build = named(Text) | missing | conflicting

// Finds the build that a report names. Two different builds may mean that two reports ran
// together, and then there's no telling which frames belong to which.
pub fn build_of(report: [u8]) -> Build {
  spec lines = report.split_inclusive('\n')

  claim if result is :named(build) { not build.is_empty() and all_name(lines, build) }
  claim every build: Text {
    if not build.is_empty() and all_name(lines, build) { result == :named(build) }
  }

  claim (result is :conflicting)
    == any line in lines { build_on(line) is some(name) and not all_name(lines, name) }

  // A name is only trusted if every line that gives it arrived whole.
  claim if result is :named(_) {
    every line in lines { not line.starts_with("Build:") or line.ends_with("\n") }
  }

  names = report.split_inclusive('\n').filter_map(line => build_on(line))
  first = names.first() else return :missing
  if names.any(name => name != first) { return :conflicting }
  if first.utf8() is some(name) and not name.is_empty() { :named(name) } else { :missing }
}

// Whether there are `Build:` lines, and they all give this name.
spec fn all_name(lines: [[u8]], name: [u8]) -> Bool {
  (any line in lines { build_on(line) == name })
    and every line in lines { build_on(line) is none or build_on(line) == name }
}

// A line with no line break may have lost part of its name, and what's left may be another build's.
fn build_on(line: [u8]) -> [u8]? {
  claim (result is not none) == line.starts_with("Build:")
  claim if result is some(name) {
    if line.ends_with("\n") { name == line["Build:".size..].trim() } else { name.is_empty() }
  }

  name = try line.strip_prefix("Build:")
  if line.ends_with("\n") { name.trim() } else { "".bytes }
}

pub data Restored { text: List<u8>, summary: Summary? }

pub fn restore(report: [u8], mapping: Mapping) -> Restored {
  proved require build_of(report) is :named(build) and build == mapping.build

  spec all = report.split_inclusive('\n')

  // The text has one part for each line, in order, and only a frame's part differs from its line.
  claim any parts: List<Part> {
    result.text == joined(all, parts)
      and keeps_other_text(layout_of(all), parts)
      and every passage in layout_of(all).passages() { restores_frames(passage, parts, mapping) }
  }

  claim (result.summary is none) == layout_of(all).crash.is_empty()
  claim if result.summary is some(summary) {
    summary
      == if format_of(all) is :hang(_) {
        summarize_hang(resolve_lines(layout_of(all).crash, mapping))
      } else {
        summarize(resolve_lines(layout_of(all).crash, mapping), mapping)
      }
  }

  lines = report.split_inclusive('\n')
  layout = layout_of(lines)
  crash = resolve_lines(layout.crash, mapping)

  // This comes first, so that its copies of the names are freed before the text is built.
  summary = summary_of(crash, format_of(lines), mapping)

  var parts = List<Part>.filled(lines.size, none)
  write_frames(edit parts, layout.crash, crash, mapping)
  for passage in layout.others {
    write_frames(edit parts, passage, resolve_lines(passage, mapping), mapping)
  }

  Restored { text: join(lines, parts), summary }
}

fn summary_of(crash: [ResolvedLine], format: Format, mapping: Mapping) -> Summary? {
  if crash.is_empty() { return none }
  match format {
    :plain | :logcat(_) => summarize(crash, mapping)
    :hang(_) => summarize_hang(crash)
  }
}

// What a line becomes, or none if it stays as it is.
type Part = List<u8>?

fn join(lines: [[u8]], parts: [Part]) -> List<u8> {
  require parts.size == lines.size
  claim result == joined(lines, parts)

  var text = List<u8>()
  for at, line in lines {
    if parts[at] is some(part) { text.extend(part) } else { text.extend(line) }
  }

  text
}

spec fn joined(lines: [[u8]], parts: [Part]) -> [u8] {
  range_list(0, lines.size).flat_map(at => {
    if parts.get(at) is some(some(part)) { part } else { lines[at] }
  })
}

spec fn keeps_other_text(layout: Layout, parts: [Part]) -> Bool {
  every at, part in parts {
    part is none or any passage in layout.passages() {
      any line in passage { line.at == at and line.frame() is not none }
    }
  }
}

// A frame of a mapped class gives way to its readings, and any other stays as it is.
spec fn restores_frames(passage: [Line], parts: [Part], mapping: Mapping) -> Bool {
  frames = frames_on(passage)
  every at, line in passage {
    line.at < parts.size
      and if frames[at] is some(frame) and mapping.classes.has(frame.class) {
        parts[line.at] is some(part)
          and names_all_possible(part, at, frames, mapping)
          and any readings: List<Reading> {
            part == rendering(line.prefix, frame, readings, mapping)
              and shows_all_possible(readings, at, frames, mapping)
              and are_from_mapping(readings, frame, mapping)
          }
      } else {
        parts[line.at] is none
      }
  }
}

// No method that the app may have been in is missing from the text, even if it was inlined.
spec fn names_all_possible(text: [u8], at: Int, frames: [Frame?], mapping: Mapping) -> Bool {
  require 0 <= at < frames.size

  every entry: Entry {
    every line: LineNumber? {
      if frames[at] is some(frame) and may_be_in(entry, line, at, frames, mapping) {
        every origin in entry.origins { names(text, frame, origin.name) }
      }
    }
  }
}

spec fn frames_on(lines: [Line]) -> [Frame?] { lines.map(line => line.frame()) }

fn resolve_lines(lines: [Line], mapping: Mapping) -> List<ResolvedLine> {
  claim resolves(result, lines, mapping)

  frames = lines.map(line => line.frame())
  var resolved = List<ResolvedLine>()
  resolved.reserve(lines.size)
  for i, readings in take resolve(frames, mapping) {
    resolved.push(ResolvedLine { bytes: lines[i].text, frame: frames[i], readings })
  }

  resolved
}

spec fn resolves(resolved: [ResolvedLine], lines: [Line], mapping: Mapping) -> Bool {
  resolved.size == lines.size and every i, line in lines {
    resolved[i].bytes == line.text
      and resolved[i].frame == line.frame()
      and shows_all_possible(resolved[i].readings, i, frames_on(lines), mapping)
      and are_from_mapping(resolved[i].readings, resolved[i].frame, mapping)
  }
}

fn write_frames(edit parts: [Part], passage: [Line], resolved: [ResolvedLine], mapping: Mapping) {
  for i, line in resolved {
    if line.frame is some(frame) and not line.readings.is_empty() {
      parts[passage[i].at] = render(passage[i].prefix, frame, line.readings, mapping)
    }
  }
}
