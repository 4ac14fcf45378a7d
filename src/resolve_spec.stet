// Says which code the app may have been running at a frame, going by the mapping alone, and what it
// means for readings to show that code. Only proofs use it.

part of resolve

// Whether the frame at this position may stand for this line of this entry.
pub spec fn may_be_in(
  entry: Entry,
  line: LineNumber?,
  at: Int,
  frames: [Frame?],
  mapping: Mapping,
) -> Bool {
  any truth: List<Entry?> {
    fits(truth, frames, mapping) and is_running(entry, line, at, truth, frames, mapping)
  }
}

// A truth has an entry for each frame in some runs of neighbors. It can leave other runs out, so
// one run that contradicts the lists of calls doesn't let off the rest of a report.
pub spec fn fits(truth: [Entry?], frames: [Frame?], mapping: Mapping) -> Bool {
  truth.size == frames.size
    and (every i in 0..frames.size {
      if truth[i] is some(entry) {
        is_picked(entry, listed(frames[i], mapping), frames[i]?.line)
      }
    })
    and every i in 1..frames.size {
      listed(frames[i], mapping).is_empty()
        or listed(frames[i - 1], mapping).is_empty()
        or are_linked(truth[i], truth[i - 1])
    }
}

// A call of an outline stands for the code that the outline replaced.
pub spec fn is_running(
  code: Entry,
  line: LineNumber?,
  at: Int,
  truth: [Entry?],
  frames: [Frame?],
  mapping: Mapping,
) -> Bool {
  if not 0 <= at < frames.size or truth.size != frames.size { return false }
  frame = frames[at] else return false
  entry = truth[at] else return false
  if entry.outlined_lines.is_empty() or not holds(entry, frame.line) {
    return code == entry and line == frame.line
  }

  is_below_outline = at > 0 and truth[at - 1] is some(callee) and callee.is_outline
  outline_line = if is_below_outline { frames[at - 1]?.line } else { none }
  is_picked(code, listed(frame, mapping), line)
    and leads_to(line, entry.outlined_lines, outline_line)
}

// An outline's line rules the other positions out only if the mapping has a position for it.
pub spec fn leads_to(
  line: LineNumber?,
  positions: [OutlinedLine],
  outline_line: LineNumber?,
) -> Bool {
  any position in positions {
    line == position.in_caller
      and (outline_line == position.in_outline
        or every other in positions { outline_line != other.in_outline })
  }
}

// The entries that have a frame's short names. Another vendor's frame has none.
pub spec fn listed(line: Frame?, mapping: Mapping) -> [Entry] {
  if line is some(frame)
      and not is_a_vendors(frame)
      and mapping.classes.get(frame.class) is some(class)
      and class.methods.get(frame.method) is some(entries) {
    entries
  } else {
    []
  }
}

// A line picks the entries whose range holds it, or else those with no range, or else them all.
pub spec fn is_picked(entry: Entry, entries: [Entry], line: LineNumber?) -> Bool {
  entries.has(entry)
    and (line is none or holds(entry, line) or every other in entries {
      not holds(other, line) and (entry.range is none or other.range is not none)
    })
}

pub spec fn holds(entry: Entry, line: LineNumber?) -> Bool {
  line is some(number) and entry.range is some(range) and range.first <= number <= range.last
}

pub spec fn shows_all_possible(
  readings: [Reading],
  at: Int,
  frames: [Frame?],
  mapping: Mapping,
) -> Bool {
  every entry: Entry {
    every line: LineNumber? {
      if may_be_in(entry, line, at, frames, mapping) { shows_entry(readings, entry, line) }
    }
  }
}

pub spec fn are_from_mapping(readings: [Reading], line: Frame?, mapping: Mapping) -> Bool {
  frame = line else return readings.is_empty()
  if is_a_vendors(frame) { return readings.is_empty() }
  class = mapping.classes.get(frame.class) else return readings.is_empty()
  if listed(frame, mapping).is_empty() {
    return readings is [[call]]
      and call.name == "{class.name}.{frame.method}"
      and call.line == frame.line
  }

  not readings.is_empty() and every reading in readings { is_from(reading, listed(frame, mapping)) }
}

pub spec fn shows_entry(readings: [Reading], entry: Entry, line: LineNumber?) -> Bool {
  any reading in readings { is_reading_of(reading, entry, line) }
}

// Whether a reading has the names of one of these entries.
spec fn is_from(calls: [Call], entries: [Entry]) -> Bool {
  any entry in entries {
    calls.size == entry.origins.size
      and every i, origin in entry.origins { calls[i].name == origin.name }
  }
}

spec fn is_reading_of(calls: [Call], entry: Entry, line: LineNumber?) -> Bool {
  calls.size == entry.origins.size and every i, origin in entry.origins {
    calls[i].name == origin.name and calls[i].line == source_line(entry, origin, line)
  }
}

// Whether one of the readings has just these names and lines.
spec fn shows(readings: [Reading], calls: [Call]) -> Bool {
  any reading in readings { reads_the_same(reading, calls) }
}

spec fn reads_the_same(a: [Call], b: [Call]) -> Bool {
  a.size == b.size and every i in 0..a.size { a[i].name == b[i].name and a[i].line == b[i].line }
}

spec fn shows_code_of(
  readings: [Reading],
  entry: Entry,
  frame: Frame,
  outline_line: LineNumber?,
  mapping: Mapping,
) -> Bool {
  if entry.outlined_lines.is_empty() or not holds(entry, frame.line) {
    return shows_entry(readings, entry, frame.line)
  }

  every code in listed(frame, mapping) {
    every line: LineNumber? {
      if is_picked(code, listed(frame, mapping), line)
          and leads_to(line, entry.outlined_lines, outline_line) {
        shows_entry(readings, code, line)
      }
    }
  }
}

spec fn shows_all_left(
  readings: [Reading],
  at: Int,
  possible: [Candidates],
  frames: [Frame?],
  mapping: Mapping,
) -> Bool {
  every truth: List<Entry?> {
    every entry: Entry {
      every line: LineNumber? {
        if is_possible(truth, possible) and is_running(entry, line, at, truth, frames, mapping) {
          shows_entry(readings, entry, line)
        }
      }
    }
  }
}
