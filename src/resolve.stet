// Works out which calls of the source a frame can stand for.

import ./frame { Frame }
import ./mapping { Entry, LineNumber, Mapping, Origin }
import ./narrow { narrow_stacks }

// A method's name includes its class.
pub data Call { name: Text, line: LineNumber? }

// One way to read a frame: its calls, with the innermost first.
pub type Reading = List<Call>

// Takes the frame on each line of a report, or none for other text, and gives each line's readings.
// A line has none unless it's a frame in one of the mapping's classes.
pub fn resolve(frames: [Frame?], mapping: Mapping) -> List<List<Reading>> {
  claim result.size == frames.size

  var possible = frames.map(line => if line is some(frame) { look_up(frame, mapping) } else { [] })
  narrow_stacks(edit possible)

  List.filled_by(frames.size, i => {
    frame = frames[i] else return []
    if possible[i].is_empty() { return with_class_restored(frame, mapping) }
    distinct_readings(possible[i], frame.line)
  })
}

fn look_up(frame: Frame, mapping: Mapping) -> List<read Entry> {
  from mapping

  class = mapping.classes.get(frame.class) else return []
  candidates(class.methods.get(frame.method) else return [], frame.line)
}

// A mapping leaves out the methods that kept their names and their lines.
fn with_class_restored(frame: Frame, mapping: Mapping) -> List<Reading> {
  class = mapping.classes.get(frame.class) else return []
  [[Call { name: "{class.name}.{frame.method}", line: frame.line }]]
}

// Picks, among the entries that share a short name, those that a frame with this line can be in.
fn candidates(entries: [Entry], line: LineNumber?) -> List<read Entry> {
  claim every entry in result { entries.has(entry) }
  claim result.is_empty() == entries.is_empty()

  // Only a line number rules an entry out, and never one whose range holds that line.
  claim every entry in entries {
    if line is none or line is some(n) and entry.range is some(r) and r.first <= n <= r.last {
      result.has(entry)
    }
  }

  number = line else return entries_where(entries, _ => true)
  covering = entries_where(entries, entry => covers(entry, number))
  if not covering.is_empty() { return covering }

  whole_methods = entries_where(entries, entry => entry.range is none)
  if not whole_methods.is_empty() { return whole_methods }

  // The line fits nothing, so it's no evidence for one entry over another.
  entries_where(entries, _ => true)
}

fn entries_where(entries: [Entry], is_wanted: fn(Entry) -> Bool) -> List<read Entry> {
  var wanted = List<read Entry>()
  for entry in entries {
    if is_wanted(entry) { wanted.push(entry) }
  }

  wanted
}

fn covers(entry: Entry, line: LineNumber) -> Bool {
  entry.range is some(range) and range.first <= line <= range.last
}

// Overloads, and the ranges of one method, often read the same. Each reading is given once.
fn distinct_readings(entries: [read Entry], line: LineNumber?) -> List<Reading> {
  claim every entry in entries { result.has(reading_of(entry, line)) }

  Set.of(entries.map(entry => reading_of(entry, line))).keys()
}

fn reading_of(entry: Entry, line: LineNumber?) -> Reading {
  claim result.size == entry.origins.size
  claim every i, origin in entry.origins { result[i].name == origin.name }

  entry.origins.map(origin => Call { name: origin.name, line: source_line(entry, origin, line) })
}

fn source_line(entry: Entry, origin: Origin, frame_line: LineNumber?) -> LineNumber? {
  line = try frame_line
  if entry.range is not none and not covers(entry, line) { return none }

  match origin.lines {
    :unchanged => line
    :fixed(number) => number
    :shifted(distance) => u32(line + distance)
    :unknown => none
  }
}
