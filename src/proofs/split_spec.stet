// Lemmas for the laws in split_spec.stet.

part of split_spec

proof fn line_behind(split: Split, waiting: [Part], line: [u8]) {
  decreases line.size
  claim split.behind(waiting).with_line(line) == split.with_line(line).behind(waiting)

  if marker_at(line, begin) is some(at) { line_behind(split, waiting, line[..at]) }
}

pub spec fn Split.begun_by_each(self, markers: [[u8]]) -> Split {
  decreases markers.size

  if markers.is_empty() { self } else { @begun(markers[0]).begun_by_each(markers[1..]) }
}

pub proof fn pushed_within_line(split: Split, bytes: [u8]) {
  require not bytes.has('\n')
  decreases bytes.size
  claim split.pushed(bytes) == Split { ..split, line: split.line + bytes }

  if not bytes.is_empty() { pushed_within_line(split, bytes[..bytes.size - 1]) }
}

pub proof fn pushed_up_to_line_break(split: Split, bytes: [u8], at: Int) {
  require bytes.find('\n') == at
  claim split.pushed(bytes)
    == Split { ..split, line: split.line + bytes[..at + 1] }.line_closed().pushed(bytes[at + 1..])

  pushed_within_line(split, bytes[..at])
}

proof fn finishes_behind(split: Split, waiting: [Part], rest: [u8]) {
  claim split.behind(waiting).pushed(rest).finished().parts
    == waiting + split.pushed(rest).finished().parts

  waiting_parts_make_no_difference(split, waiting, rest)
  waiting_parts_make_no_difference(split.pushed(rest), waiting, [])
}

proof fn pushed_line(split: Split, line: [u8]) {
  require is_line(line)
  claim split.pushed(line) == Split { ..split, line: [] }.with_line(split.line + line)

  pushed_up_to_line_break(split, line, line.size - 1)
}

proof fn ending_is_trimmed(before: [u8], marker: [u8], ending: [u8]) {
  require marker == begin or marker == end, is_line_ending(ending)
  claim (before + (marker + ending)).trim_end_chars(spaces) == before + marker
}

proof fn begin_line_finishes(split: Split, ending: [u8]) {
  require is_line_ending(ending)
  claim split.pushed(begin + ending)
    == Split { parts: split.finished().parts, report: begin + ending }

  pushed_line(split, begin + ending)
}

proof fn end_line_closes(split: Split, ending: [u8]) {
  require is_line_ending(ending)

  spec part = Part {
    is_report: not split.report.is_empty(),
    bytes: split.report + (split.line + (end + ending)),
  }

  claim split.pushed(end + ending) == Split { parts: split.parts + [part] }

  pushed_line(split, end + ending)
  ending_is_trimmed(split.line, end, ending)
}

proof fn plain_lines_join_report(report: [u8], lines: [[u8]]) {
  require not report.is_empty(), every line in lines { is_plain_line(line) }
  decreases lines.size
  claim Split { report }.pushed(lines.flat_map(line => line))
    == Split { report: report + lines.flat_map(line => line) }

  if lines.last() is some(last) {
    earlier = lines[..lines.size - 1].flat_map(line => line)
    plain_lines_join_report(report, lines[..lines.size - 1])
    pushed_line(Split { report: report + earlier }, last)
    chunks_make_no_difference(Split { report }, earlier, last)
  }
}
