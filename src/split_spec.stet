// Says where reports begin and end, a byte at a time. Only proofs use it. The splitter is proved to
// agree with it, so the laws at the end hold of the splitter too.

part proofs/split_spec

// These are spelled out again, so that a slip in the splitter's can't change both.
const begin = "=== crash report ==="
const end = "=== end of report ==="
const spaces = ascii_set(" \t\n\r\u{c}")

pub spec data Part { is_report: Bool, bytes: List<u8> }

pub spec data Split { parts: List<Part> = [], report: List<u8> = [], line: List<u8> = [] }

pub spec fn Split.pushed(self, bytes: [u8]) -> Split {
  decreases bytes.size

  byte = bytes.last() else return self
  split = @pushed(bytes[..bytes.size - 1])
  longer = Split { ..split, line: split.line + [byte] }
  if byte == '\n' { longer.line_closed() } else { longer }
}

pub spec fn Split.finished(self) -> Split { @line_closed().report_closed() }

pub spec fn Split.popped(self) -> Split {
  if @parts.is_empty() { self } else { Split { ..self, parts: @parts[1..] } }
}

pub spec fn Split.line_closed(self) -> Split { Split { ..self, line: [] }.with_line(@line) }

pub spec fn Split.with_line(self, line: [u8]) -> Split {
  decreases line.size
  claim result.line == @line

  if marker_at(line, begin) is some(at) {
    @with_line(line[..at]).begun(line[at..])
  } else if line.is_empty() {
    self
  } else if @report.is_empty() {
    Split { ..self, parts: @parts + [Part { is_report: false, bytes: line }] }
  } else {
    longer = Split { ..self, report: @report + line }
    if marker_at(line, end) is none { longer } else { longer.report_closed() }
  }
}

pub spec fn Split.begun(self, marker: [u8]) -> Split {
  Split { ..@report_closed(), report: marker }
}

pub spec fn Split.report_closed(self) -> Split {
  if @report.is_empty() { return self }
  Split { ..self, parts: @parts + [Part { is_report: true, bytes: @report }], report: [] }
}

pub spec fn marker_at(line: [u8], marker: [u8]) -> Int? {
  text = line.trim_end_chars(spaces)
  if text.ends_with(marker) { text.size - marker.size } else { none }
}

// It makes no difference where a stream is cut into chunks.
pub proof fn chunks_make_no_difference(split: Split, first: [u8], second: [u8]) {
  claim split.pushed(first).pushed(second) == split.pushed(first + second)
}

// Nor does it matter whether parts are taken out before a chunk arrives, or are still waiting.
pub proof fn waiting_parts_make_no_difference(split: Split, waiting: [Part], chunk: [u8]) {
  decreases chunk.size
  claim split.behind(waiting).pushed(chunk) == split.pushed(chunk).behind(waiting)
  claim split.behind(waiting).finished() == split.finished().behind(waiting)

  line_behind(Split { ..split, line: [] }, waiting, split.line)
  if chunk.last() is some(byte) {
    before = split.pushed(chunk[..chunk.size - 1])
    waiting_parts_make_no_difference(split, waiting, chunk[..chunk.size - 1])
    line_behind(Split { ..before, line: [] }, waiting, before.line + [byte])
  }
}

spec fn Split.behind(self, waiting: [Part]) -> Split { Split { ..self, parts: waiting + @parts } }
