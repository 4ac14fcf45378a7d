// Works out which calls of the source a frame can stand for.

import ./frame { Frame }
import ./mapping { Entry, LineNumber, Mapping, Origin }
import ./narrow { is_possible, narrow_stacks }

// A method's name includes its class.
pub data Call { name: Text, line: LineNumber?, is_synthesized: Bool = false }

// One way to read a frame: its calls, with the innermost first.
pub type Reading = List<Call>

// Takes the frame on each line of a report, or none for other text, and gives each line's readings.
// A line has none unless it's a frame in one of the mapping's classes.
pub fn resolve(frames: [Frame?], mapping: Mapping) -> List<List<Reading>> {
  spec by_line = frames.map(frame => candidates_of(frame, mapping))

  claim result.size == frames.size

  // Whichever entries the app was really in, their calls are among the readings.
  claim every truth: List<Entry> {
    if is_possible(truth, by_line) {
      every i in 0..frames.size {
        if frames[i] is some(frame)
            and not by_line[i].is_empty()
            and truth[i].outlined_lines.is_empty() {
          shows(result[i], reading_of(truth[i], frame.line))
        }
      }
    }
  }

  var possible = frames.map(frame => candidates_of(frame, mapping))
  narrow_stacks(edit possible)

  List.filled_by(frames.size, i => {
    frame = frames[i] else return []
    if possible[i].is_empty() { return with_class_restored(frame, mapping) }

    outline_line = if i > 0 { line_in_outline(frames[i - 1], possible[i - 1]) } else { none }
    distinct(possible[i].flat_map(entry => readings_of(entry, frame, outline_line, mapping)))
  })
}

// Whether one of the readings has just these names and lines.
spec fn shows(readings: [Reading], calls: [Call]) -> Bool {
  any reading in readings { reads_the_same(reading, calls) }
}

spec fn reads_the_same(a: [Call], b: [Call]) -> Bool {
  a.size == b.size and every i in 0..a.size { a[i].name == b[i].name and a[i].line == b[i].line }
}

fn candidates_of(line: Frame?, mapping: Mapping) -> List<read Entry> {
  from mapping

  frame = line else return []
  candidates(entries_of(frame, mapping), frame.line)
}

// The entries that have the frame's short names.
fn entries_of(frame: Frame, mapping: Mapping) -> [Entry] {
  from mapping

  class = mapping.classes.get(frame.class) else return []
  class.methods.get(frame.method) else []
}

// A mapping leaves out the methods that kept their names and their lines.
fn with_class_restored(frame: Frame, mapping: Mapping) -> List<Reading> {
  class = mapping.classes.get(frame.class) else return []
  [[Call { name: "{class.name}.{frame.method}", line: frame.line }]]
}

// Picks, among the entries that share a short name, those that a frame with this line can be in.
fn candidates(entries: [Entry], line: LineNumber?) -> List<read Entry> {
  claim every entry in result { entries.has(entry) }
  claim result.is_empty() == entries.is_empty()

  // Only a line number rules an entry out, and never one whose range holds that line.
  claim every entry in entries {
    if line is none or line is some(n) and entry.range is some(r) and r.first <= n <= r.last {
      result.has(entry)
    }
  }

  number = line else return entries_where(entries, _ => true)
  covering = entries_where(entries, entry => covers(entry, number))
  if not covering.is_empty() { return covering }

  whole_methods = entries_where(entries, entry => entry.range is none)
  if not whole_methods.is_empty() { return whole_methods }

  // The line fits nothing, so it's no evidence for one entry over another.
  entries_where(entries, _ => true)
}

fn entries_where(entries: [Entry], is_wanted: fn(Entry) -> Bool) -> List<read Entry> {
  var wanted = List<read Entry>()
  for entry in entries {
    if is_wanted(entry) { wanted.push(entry) }
  }

  wanted
}

fn covers(entry: Entry, line: LineNumber) -> Bool {
  entry.range is some(range) and range.first <= line <= range.last
}

fn line_in_outline(frame: Frame?, possible: [read Entry]) -> LineNumber? {
  if possible.is_empty() or not possible.all(entry => entry.is_outline) { return none }
  frame?.line
}

// An entry has one reading, unless it calls an outline. It then stands for all the code that the
// outline replaced, and only the outline's own frame can tell which part was running.
fn readings_of(
  entry: Entry,
  frame: Frame,
  outline_line: LineNumber?,
  mapping: Mapping,
) -> List<Reading> {
  if entry.outlined_lines.is_empty() or not (frame.line is some(line) and covers(entry, line)) {
    return [reading_of(entry, frame.line)]
  }

  matching = entry.outlined_lines.filter(outlined => outline_line == outlined.in_outline)
  (if matching.is_empty() { entry.outlined_lines } else { matching }).flat_map(outlined => {
    replaced = candidates(entries_of(frame, mapping), outlined.in_caller)
    replaced.map(code => reading_of(code, outlined.in_caller))
  })
}

// Overloads, and the ranges of one method, often read the same.
fn distinct(readings: [Reading]) -> List<Reading> {
  claim every reading in readings { shows(result, reading) }

  has_marks = readings.any(reading => reading.any(call => call.is_synthesized))
  if has_marks { Set.of(with_agreed_marks(readings)).keys() } else { Set.of(readings).keys() }
}

// Among readings with the same names, a call is the compiler's only if it's marked in them all.
// Their lines are ignored, or a line number could change a key.
fn with_agreed_marks(readings: [Reading]) -> List<Reading> {
  claim result.size == readings.size
  claim every i, reading in readings { reads_the_same(result[i], reading) }

  var unmarked = Map<List<Text>, Set<Int>>()
  for done, reading in readings {
    invariant every earlier in readings[..done] { unmarked.has(names_in(earlier)) }

    edit positions = unmarked.get_or_insert(names_in(reading), Set())
    for at, call in reading {
      if not call.is_synthesized { positions.add(at) }
    }
  }

  readings.map(reading => {
    positions = unmarked[names_in(reading)]
    List.filled_by(reading.size, at => Call {
      ..reading[at],
      is_synthesized: not positions.has(at),
    })
  })
}

fn names_in(reading: Reading) -> List<Text> { reading.map(call => call.name) }

fn reading_of(entry: Entry, line: LineNumber?) -> Reading {
  claim result.size == entry.origins.size
  claim every i, origin in entry.origins { result[i].name == origin.name }

  entry.origins.map(origin => Call {
    name: origin.name,
    line: source_line(entry, origin, line),
    is_synthesized: origin.is_synthesized,
  })
}

fn source_line(entry: Entry, origin: Origin, frame_line: LineNumber?) -> LineNumber? {
  line = try frame_line
  if entry.range is not none and not covers(entry, line) { return none }

  match origin.lines {
    :unchanged => line
    :fixed(number) => number
    :span(source) => {
      // The lines only pair up if both ranges are the same length.
      compiled = try entry.range
      if source.last - source.first != compiled.last - compiled.first { return none }
      source.first + (line - compiled.first)
    }
    :unknown => none
  }
}
