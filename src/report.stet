// Restores one whole report.

import ./frame { Frame }
import ./grouping { ResolvedLine, Summary, summarize }
import ./mapping { Entry, LineNumber, Mapping }
import ./render { names, names_every_call, render, rendering }
import ./resolve { Reading, are_from_mapping, may_be_in, resolve, shows_all_possible }

pub type Build = named(Text) | missing | conflicting

// Finds the build that a report names. Two different builds may mean that two reports ran
// together, and then there's no telling which frames belong to which.
pub fn build_of(report: [u8]) -> Build {
  spec lines = report.split_inclusive('\n')

  claim if result is :named(build) { not build.is_empty() and all_name(lines, build) }
  claim every build: Text {
    if not build.is_empty() and all_name(lines, build) { result == :named(build) }
  }

  claim (result is :conflicting)
    == any line in lines { build_on(line) is some(name) and not all_name(lines, name) }

  // A name is only trusted if every line that gives it arrived whole.
  claim if result is :named(_) {
    every line in lines { not line.starts_with("Build:") or line.ends_with("\n") }
  }

  names = report.split_inclusive('\n').filter_map(line => build_on(line))
  first = names.first() else return :missing
  if names.any(name => name != first) { return :conflicting }
  if first.utf8() is some(name) and not name.is_empty() { :named(name) } else { :missing }
}

// Whether there are `Build:` lines, and they all give this name.
spec fn all_name(lines: [[u8]], name: [u8]) -> Bool {
  (any line in lines { build_on(line) == name })
    and every line in lines { build_on(line) is none or build_on(line) == name }
}

// A line with no line break may have lost part of its name, and what's left may be another build's.
fn build_on(line: [u8]) -> [u8]? {
  claim (result is not none) == line.starts_with("Build:")
  claim if result is some(name) {
    if line.ends_with("\n") { name == line["Build:".size..].trim() } else { name.is_empty() }
  }

  name = try line.strip_prefix("Build:")
  if line.ends_with("\n") { name.trim() } else { "".bytes }
}

pub data Restored { text: List<u8>, summary: Summary }

pub fn restore(report: [u8], mapping: Mapping) -> Restored {
  proved require build_of(report) is :named(build) and build == mapping.build

  // The text has one part for each line, in order, and only a frame's part differs from its line.
  claim any parts: List<List<u8>> {
    result.text == parts.flat_map(part => part)
      and keeps_other_text(report.split_inclusive('\n'), parts)
      and restores_frames(report.split_inclusive('\n'), parts, mapping)
  }

  claim result.summary == summarize(resolve_lines(report.split_inclusive('\n'), mapping), mapping)

  lines = resolve_lines(report.split_inclusive('\n'), mapping)

  // This comes first, so that its copies of the names are freed before the text is built.
  summary = summarize(lines, mapping)
  parts = lines.map(line => restore_line(line, mapping))
  spec frames = frames_on(report.split_inclusive('\n'))
  prove every at in 0..parts.size { names_all_possible(parts[at], at, frames, mapping) } by {
    if frames[at] is some(frame) { names_every_call(frame, lines[at].readings, mapping) }
  }

  prove restores_frames(report.split_inclusive('\n'), parts, mapping)
  Restored { text: parts.flat_map(part => part), summary }
}

spec fn keeps_other_text(lines: [[u8]], parts: [List<u8>]) -> Bool {
  parts.size == lines.size
    and every i, line in lines { Frame.parse(line) is not none or parts[i] == line }
}

// A frame of a mapped class gives way to its readings, and any other stays as it is.
spec fn restores_frames(lines: [[u8]], parts: [List<u8>], mapping: Mapping) -> Bool {
  frames = frames_on(lines)
  parts.size == lines.size and every at, part in parts {
    if frames[at] is some(frame) and mapping.classes.has(frame.class) {
      names_all_possible(part, at, frames, mapping) and any readings: List<Reading> {
        part == rendering(frame, readings, mapping)
          and shows_all_possible(readings, at, frames, mapping)
          and are_from_mapping(readings, frame, mapping)
      }
    } else {
      part == lines[at]
    }
  }
}

// No method that the app may have been in is missing from the text, even if it was inlined.
spec fn names_all_possible(text: [u8], at: Int, frames: [Frame?], mapping: Mapping) -> Bool {
  require 0 <= at < frames.size

  every entry: Entry {
    every line: LineNumber? {
      if frames[at] is some(frame) and may_be_in(entry, line, at, frames, mapping) {
        every origin in entry.origins { names(text, frame, origin.name) }
      }
    }
  }
}

spec fn frames_on(lines: [[u8]]) -> [Frame?] { lines.map(line => Frame.parse(line)) }

fn resolve_lines(lines: [[u8]], mapping: Mapping) -> List<ResolvedLine> {
  claim result.size == lines.size
  claim every i, line in lines {
    result[i].bytes == line
      and result[i].frame == Frame.parse(line)
      and shows_all_possible(result[i].readings, i, frames_on(lines), mapping)
      and are_from_mapping(result[i].readings, result[i].frame, mapping)
  }

  frames = lines.map(line => Frame.parse(line))
  var resolved = List<ResolvedLine>()
  resolved.reserve(lines.size)
  for i, readings in take resolve(frames, mapping) {
    resolved.push(ResolvedLine { bytes: lines[i], frame: frames[i], readings })
  }

  resolved
}

fn restore_line(line: ResolvedLine, mapping: Mapping) -> List<u8> {
  claim if line.frame is some(frame) and not line.readings.is_empty() {
    result == rendering(frame, line.readings, mapping)
  } else {
    result == line.bytes
  }

  if line.frame is some(frame) and not line.readings.is_empty() {
    render(frame, line.readings, mapping).into_bytes()
  } else {
    line.bytes
  }
}
