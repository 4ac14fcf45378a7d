// Lemmas for the laws in split_spec.stet.

part of split_spec

proof fn line_behind(split: Split, waiting: [Part], line: [u8]) {
  decreases line.size
  claim split.behind(waiting).with_line(line) == split.with_line(line).behind(waiting)

  if marker_at(line, begin) is some(at) { line_behind(split, waiting, line[..at]) }
}

pub spec fn Split.begun_by_each(self, markers: [[u8]]) -> Split {
  decreases markers.size

  if markers.is_empty() { self } else { @begun(markers[0]).begun_by_each(markers[1..]) }
}

pub proof fn pushed_within_line(split: Split, bytes: [u8]) {
  require not bytes.has('\n')
  decreases bytes.size
  claim split.pushed(bytes) == Split { ..split, line: split.line + bytes }

  if not bytes.is_empty() { pushed_within_line(split, bytes[..bytes.size - 1]) }
}

pub proof fn pushed_up_to_line_break(split: Split, bytes: [u8], at: Int) {
  require bytes.find('\n') == at
  claim split.pushed(bytes)
    == Split { ..split, line: split.line + bytes[..at + 1] }.line_closed().pushed(bytes[at + 1..])

  pushed_within_line(split, bytes[..at])
  prove split.pushed(bytes[..at + 1])
    == Split { ..split, line: split.line + bytes[..at + 1] }.line_closed()
  chunks_make_no_difference(split, bytes[..at + 1], bytes[at + 1..])
  prove bytes[..at + 1] + bytes[at + 1..] == bytes
}
