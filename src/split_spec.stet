// Says where reports begin and end, a byte at a time. Only proofs use it. The splitter is proved to
// agree with it, so the laws at the end hold of the splitter too.

part proofs/split_spec

// These are spelled out again, so that a slip in the splitter's can't change both.
const begin = "=== crash report ==="
const end = "=== end of report ==="
const spaces = ascii_set(" \t\n\r\u{c}")

pub spec data Part { is_report: Bool, bytes: List<u8> }

pub spec data Split { parts: List<Part> = [], report: List<u8> = [], line: List<u8> = [] }

pub spec fn Split.pushed(self, bytes: [u8]) -> Split {
  decreases bytes.size

  byte = bytes.last() else return self
  split = @pushed(bytes[..bytes.size - 1])
  longer = Split { ..split, line: split.line + [byte] }
  if byte == '\n' { longer.line_closed() } else { longer }
}

pub spec fn Split.finished(self) -> Split { @line_closed().report_closed() }

pub spec fn Split.popped(self) -> Split {
  if @parts.is_empty() { self } else { Split { ..self, parts: @parts[1..] } }
}

pub spec fn Split.line_closed(self) -> Split { Split { ..self, line: [] }.with_line(@line) }

pub spec fn Split.with_line(self, line: [u8]) -> Split {
  decreases line.size
  claim result.line == @line

  if marker_at(line, begin) is some(at) {
    @with_line(line[..at]).begun(line[at..])
  } else if line.is_empty() {
    self
  } else if @report.is_empty() {
    Split { ..self, parts: @parts + [Part { is_report: false, bytes: line }] }
  } else {
    longer = Split { ..self, report: @report + line }
    if marker_at(line, end) is none { longer } else { longer.report_closed() }
  }
}

pub spec fn Split.begun(self, marker: [u8]) -> Split {
  Split { ..@report_closed(), report: marker }
}

pub spec fn Split.report_closed(self) -> Split {
  if @report.is_empty() { return self }
  Split { ..self, parts: @parts + [Part { is_report: true, bytes: @report }], report: [] }
}

pub spec fn marker_at(line: [u8], marker: [u8]) -> Int? {
  text = line.trim_end_chars(spaces)
  if text.ends_with(marker) { text.size - marker.size } else { none }
}

// It makes no difference where a stream is cut into chunks.
pub proof fn chunks_make_no_difference(split: Split, first: [u8], second: [u8]) {
  claim split.pushed(first).pushed(second) == split.pushed(first + second)
}

// Nor does it matter whether parts are taken out before a chunk arrives, or are still waiting.
pub proof fn waiting_parts_make_no_difference(split: Split, waiting: [Part], chunk: [u8]) {
  decreases chunk.size
  claim split.behind(waiting).pushed(chunk) == split.pushed(chunk).behind(waiting)
  claim split.behind(waiting).finished() == split.finished().behind(waiting)

  line_behind(Split { ..split, line: [] }, waiting, split.line)
  if chunk.last() is some(byte) {
    before = split.pushed(chunk[..chunk.size - 1])
    waiting_parts_make_no_difference(split, waiting, chunk[..chunk.size - 1])
    line_behind(Split { ..before, line: [] }, waiting, before.line + [byte])
  }
}

spec fn Split.behind(self, waiting: [Part]) -> Split { Split { ..self, parts: waiting + @parts } }

// Nothing crosses a begin marker, whatever came before it and wherever that was cut off.
pub proof fn begin_marker_separates(earlier: [u8], ending: [u8], rest: [u8]) {
  require is_line_ending(ending)
  claim parts_of(earlier + (begin + ending + rest))
    == parts_of(earlier) + parts_of(begin + ending + rest)

  line = begin.bytes + ending
  begin_line_finishes(Split {}.pushed(earlier), ending)
  begin_line_finishes(Split {}, ending)
  chunks_make_no_difference(Split {}, earlier, line + rest)
  chunks_make_no_difference(Split {}.pushed(earlier), line, rest)
  chunks_make_no_difference(Split {}, line, rest)
  finishes_behind(Split { report: line }, parts_of(earlier), rest)
}

// No report runs on past an end marker's line.
pub proof fn end_marker_separates(earlier: [u8], ending: [u8], rest: [u8]) {
  require is_line_ending(ending)
  claim parts_of(earlier + (end + ending) + rest)
    == parts_of(earlier + (end + ending)) + parts_of(rest)

  line = end.bytes + ending
  end_line_closes(Split {}.pushed(earlier), ending)
  chunks_make_no_difference(Split {}, earlier, line)
  chunks_make_no_difference(Split {}, earlier + line, rest)
  finishes_behind(Split {}, parts_of(earlier + line), rest)
}

// Nor does one end early.
pub proof fn whole_report_is_one_part(ending: [u8], lines: [[u8]], last_ending: [u8]) {
  require is_line_ending(ending), is_line_ending(last_ending)
  require every line in lines { is_plain_line(line) }

  spec bytes = begin.bytes + ending + lines.flat_map(line => line) + (end + last_ending)
  claim parts_of(bytes) == [Part { is_report: true, bytes }]

  first = begin.bytes + ending
  body = lines.flat_map(line => line)
  begin_line_finishes(Split {}, ending)
  plain_lines_join_report(first, lines)
  end_line_closes(Split { report: first + body }, last_ending)
  chunks_make_no_difference(Split {}, first, body)
  chunks_make_no_difference(Split {}, first + body, end + last_ending)
}

spec fn parts_of(stream: [u8]) -> List<Part> { Split {}.pushed(stream).finished().parts }

spec fn is_line(bytes: [u8]) -> Bool { bytes.find('\n') == bytes.size - 1 }

spec fn is_line_ending(bytes: [u8]) -> Bool {
  is_line(bytes) and every byte in bytes { spaces.has(byte) }
}

spec fn is_plain_line(line: [u8]) -> Bool {
  is_line(line) and marker_at(line, begin) is none and marker_at(line, end) is none
}
