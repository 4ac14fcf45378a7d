// Works out which calls of the source a frame can stand for.

part resolve_spec

import ./frame { Frame }
import ./frame_spec { is_a_vendors }
import ./mapping { Entry, LineNumber, Mapping, Origin, OutlinedLine }
import ./narrow { Candidates, are_linked, is_possible, narrow_stacks }

// A method's name includes its class.
pub data Call { name: Text, line: LineNumber?, is_synthesized: Bool = false }

// One way to read a frame: its calls, with the innermost first.
pub type Reading = List<Call>

// A line of a report without its prefix, and the readings that `resolve` gave it.
pub data ResolvedLine { bytes: [u8], frame: Frame?, readings: List<Reading> }

// Takes the frame on each line of a report, or none for other text, and gives each line's readings.
// A line has none unless it's a frame in one of the mapping's classes.
pub fn resolve(frames: [Frame?], mapping: Mapping) -> List<List<Reading>> {
  claim result.size == frames.size

  // Whichever code the app was really running, its calls are among the readings.
  claim every at in 0..frames.size { shows_all_possible(result[at], at, frames, mapping) }

  // No name is made up, or taken from another class or method.
  claim every at in 0..frames.size { are_from_mapping(result[at], frames[at], mapping) }

  var possible = frames.map(frame => candidates_of(frame, mapping))
  prove every truth: List<Entry?> {
    if fits(truth, frames, mapping) { is_possible(truth, possible) }
  }

  narrow_stacks(edit possible)

  List.filled_by(frames.size, at => readings_at(at, frames, possible, mapping))
}

fn readings_at(
  at: Int,
  frames: [Frame?],
  possible: [Candidates],
  mapping: Mapping,
) -> List<Reading> {
  require 0 <= at < frames.size, possible.size == frames.size
  proved require possible[at].is_empty() == listed(frames[at], mapping).is_empty()
  proved require every entry in possible[at] { listed(frames[at], mapping).has(entry) }
  claim are_from_mapping(result, frames[at], mapping)
  claim shows_all_left(result, at, possible, frames, mapping)

  frame = frames[at] else return []
  if possible[at].is_empty() { return with_class_restored(frame, mapping) }

  outline_line = if at > 0 { line_in_outline(frames[at - 1], possible[at - 1]) } else { none }
  readings = possible[at].flat_map(entry => readings_of(entry, frame, outline_line, mapping))
  prove every entry in possible[at] { shows_code_of(readings, entry, frame, outline_line, mapping) }
  prove shows_all_left(readings, at, possible, frames, mapping)
  prove every reading in readings { is_from(reading, listed(frame, mapping)) }
  shown = distinct(readings)
  prove every reading in shown { is_from(reading, listed(frame, mapping)) }

  shown
}

fn candidates_of(line: Frame?, mapping: Mapping) -> List<read Entry> {
  from mapping

  frame = line else return []
  candidates(entries_of(frame, mapping), frame.line)
}

// The entries that have the frame's short names.
pub fn entries_of(frame: Frame, mapping: Mapping) -> [Entry] {
  from mapping
  claim result == listed(frame, mapping)

  class = frame.class_in(mapping) else return []
  class.methods.get(frame.method) else []
}

// A mapping leaves out the methods that kept their names and their lines.
fn with_class_restored(frame: Frame, mapping: Mapping) -> List<Reading> {
  class = frame.class_in(mapping) else return []
  [[Call { name: "{class.name}.{frame.method}", line: frame.line }]]
}

// Picks, among the entries that share a short name, those that a frame with this line can be in.
pub fn candidates(entries: [Entry], line: LineNumber?) -> List<read Entry> {
  claim every entry in result { entries.has(entry) }
  claim result.is_empty() == entries.is_empty()
  claim every entry in entries { result.has(entry) == is_picked(entry, entries, line) }

  // Only a line number rules an entry out, and never one whose range holds that line.
  claim every entry in entries {
    if line is none or line is some(n) and entry.range is some(r) and r.first <= n <= r.last {
      result.has(entry)
    }
  }

  number = line else return entries_where(entries, _ => true)
  covering = entries_where(entries, entry => covers(entry, number))
  if not covering.is_empty() { return covering }

  whole_methods = entries_where(entries, entry => entry.range is none)
  if not whole_methods.is_empty() { return whole_methods }

  // The line fits nothing, so it's no evidence for one entry over another.
  entries_where(entries, _ => true)
}

fn entries_where(entries: [Entry], is_wanted: fn(Entry) -> Bool) -> List<read Entry> {
  claim every entry in result { entries.has(entry) and is_wanted(entry) }
  claim every entry in entries {
    if is_wanted(entry) { result.has(entry) }
  }

  var wanted = List<read Entry>()
  for entry in entries {
    if is_wanted(entry) { wanted.push(entry) }
  }

  wanted
}

fn covers(entry: Entry, line: LineNumber) -> Bool {
  entry.range is some(range) and range.first <= line <= range.last
}

fn line_in_outline(frame: Frame?, possible: [read Entry]) -> LineNumber? {
  if possible.is_empty() or not possible.all(entry => entry.is_outline) { return none }
  frame?.line
}

// An entry has one reading, unless it calls an outline. It then stands for all the code that the
// outline replaced, and only the outline's own frame can tell which part was running.
fn readings_of(
  entry: Entry,
  frame: Frame,
  outline_line: LineNumber?,
  mapping: Mapping,
) -> List<Reading> {
  claim if listed(frame, mapping).has(entry) {
    not result.is_empty() and every reading in result { is_from(reading, listed(frame, mapping)) }
  }

  claim shows_code_of(result, entry, frame, outline_line, mapping)

  if not calls_outline(entry, frame) { return [reading_of(entry, frame.line)] }

  matching = entry.outlined_lines.filter(outlined => outline_line == outlined.in_outline)
  positions = if matching.is_empty() { entry.outlined_lines } else { matching }
  prove every line: LineNumber? {
    if leads_to(line, entry.outlined_lines, outline_line) {
      any position in positions { line == position.in_caller }
    }
  }

  positions.flat_map(position => readings_on(position.in_caller, entries_of(frame, mapping)))
}

pub fn calls_outline(entry: Entry, frame: Frame) -> Bool {
  not entry.outlined_lines.is_empty() and frame.line is some(line) and covers(entry, line)
}

fn readings_on(line: LineNumber, entries: [Entry]) -> List<Reading> {
  claim not result.is_empty() or entries.is_empty()
  claim every reading in result { is_from(reading, entries) }
  claim every entry in entries {
    if is_picked(entry, entries, line) { shows_entry(result, entry, line) }
  }

  candidates(entries, line).map(entry => reading_of(entry, line))
}

// Overloads, and the ranges of one method, often read the same.
fn distinct(readings: [Reading]) -> List<Reading> {
  claim every reading in readings { shows(result, reading) }
  claim every reading in result { shows(readings, reading) }

  has_marks = readings.any(reading => reading.any(call => call.is_synthesized))
  if has_marks { Set.of(with_agreed_marks(readings)).keys() } else { Set.of(readings).keys() }
}

// Among readings with the same names, a call is the compiler's only if it's marked in them all.
// Their lines are ignored, or a line number could change a key.
fn with_agreed_marks(readings: [Reading]) -> List<Reading> {
  claim result.size == readings.size
  claim every i, reading in readings { reads_the_same(result[i], reading) }

  var unmarked = Map<List<Text>, Set<Int>>()
  for done, reading in readings {
    invariant every earlier in readings[..done] { unmarked.has(names_in(earlier)) }

    edit positions = unmarked.get_or_insert(names_in(reading), Set())
    for at, call in reading {
      if not call.is_synthesized { positions.add(at) }
    }
  }

  readings.map(reading => {
    positions = unmarked[names_in(reading)]
    List.filled_by(reading.size, at => Call {
      ..reading[at],
      is_synthesized: not positions.has(at),
    })
  })
}

fn names_in(reading: Reading) -> List<Text> { reading.map(call => call.name) }

fn reading_of(entry: Entry, line: LineNumber?) -> Reading {
  claim is_reading_of(result, entry, line)

  entry.origins.map(origin => Call {
    name: origin.name,
    line: source_line(entry, origin, line),
    is_synthesized: origin.is_synthesized,
  })
}

fn source_line(entry: Entry, origin: Origin, frame_line: LineNumber?) -> LineNumber? {
  // No line is made up. It's one that the mapping gives, for a frame that's within the entry.
  claim if result is some(number) {
    (entry.range is none or holds(entry, frame_line)) and match origin.lines {
      :unchanged => frame_line == number
      :fixed(given) => number == given
      :span(source) => source.first <= number <= source.last
      :unknown => false
    }
  }

  line = try frame_line
  if entry.range is not none and not covers(entry, line) { return none }

  match origin.lines {
    :unchanged => line
    :fixed(number) => number
    :span(source) => {
      // The lines only pair up if both ranges are the same length.
      compiled = try entry.range
      if source.last - source.first != compiled.last - compiled.first { return none }
      source.first + (line - compiled.first)
    }
    :unknown => none
  }
}
