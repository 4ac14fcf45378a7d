// Cuts a stream of bytes into whole reports and the lines between them.

import ./split_spec { Part, Split, marker_at }

const begin_marker = "=== crash report ==="
const end_marker = "=== end of report ==="

// A whole report with its markers, or one line outside any report.
pub data Piece { is_report: Bool, bytes: List<u8> }

pub type Splitter {
  pub readonly ready: Deque<Piece> = Deque(),
  // The complete lines of a report that hasn't ended. It's empty between reports.
  open_report: List<u8> = [],
  open_line: List<u8> = [],
}
  // A report has nothing from before its begin marker.
  claim every piece in @ready.items() {
    not piece.is_report or piece.bytes.starts_with(begin_marker)
  }
  claim @open_report.is_empty() or @open_report.starts_with(begin_marker)
  // A piece that's ready stays as it is, and in its place.
  claim every method except [pop] { (old @ready).items().is_prefix_of(@ready.items()) }

pub fn Splitter.new() -> Splitter {
  claim result.split() == Split {}

  Splitter {}
}

// Its state, in the terms of the spec.
pub spec fn Splitter.split(self) -> Split {
  parts = @ready.items().map(piece => Part { is_report: piece.is_report, bytes: piece.bytes })
  Split { parts, report: @open_report, line: @open_line }
}

// All that was pushed and hasn't been popped, in order.
pub spec fn Splitter.held(self) -> [u8] {
  @ready.items().flat_map(piece => piece.bytes) + @open_report + @open_line
}

pub fn Splitter.push(edit self, chunk: [u8]) {
  claim @held() == (old self).held() + chunk
  claim @split() == (old self).split().pushed(chunk)

  var at = 0
  while chunk[at..].find('\n') is some(length) {
    invariant @split().pushed(chunk[at..]) == (old self).split().pushed(chunk)

    proof split_spec.pushed_up_to_line_break(@split(), chunk[at..], length)
    @open_line.extend(chunk[at..at + length + 1])
    @close_line()
    at += length + 1
  }

  proof split_spec.pushed_within_line(@split(), chunk[at..])
  @open_line.extend(chunk[at..])
}

// Ends the stream, so that its last line and its last report are complete as they stand.
pub fn Splitter.finish(edit self) {
  claim @held() == (old self).held()
  claim @held() == @ready.items().flat_map(piece => piece.bytes)
  claim @split() == (old self).split().finished()

  if not @open_line.is_empty() { @close_line() }
  @close_report()
}

pub fn Splitter.pop(edit self) -> Piece? {
  claim result == (old @ready).first()
  claim (old self).held() == if result is some(piece) { piece.bytes + @held() } else { @held() }
  claim @split() == (old self).split().popped()

  @ready.pop_front()
}

fn Splitter.close_line(edit self) {
  claim @held() == (old self).held() and @open_line.is_empty()
  claim @split() == (old self).split().line_closed()

  var line = replace(edit @open_line, [])
  markers = split_off_begin_markers(edit line)
  spec after_line = @split().with_line(line)

  if not @open_report.is_empty() {
    @open_report.extend(line)
    if find_marker(line, end_marker) is not none { @close_report() }
  } else if not line.is_empty() {
    @ready.push_back(Piece { is_report: false, bytes: line })
  }

  prove @split() == after_line

  // Without these two steps about `held`, its proof needs the longer search.
  prove @held() + markers.flat_map(marker => marker) == (old self).held()
  spec all_markers = markers
  for done, marker in take markers {
    // The markers that are left are all that isn't held.
    invariant @held() + all_markers[done..].flat_map(each => each) == (old self).held()
    invariant @split().begun_by_each(all_markers[done..]) == (old self).split().line_closed()

    @close_report()
    @open_report = marker
  }
}

fn Splitter.close_report(edit self) {
  claim @held() == (old self).held() and @open_report.is_empty() and @open_line == old @open_line
  claim @split() == (old self).split().report_closed()

  if @open_report.is_empty() { return }
  @ready.push_back(Piece { is_report: true, bytes: replace(edit @open_report, []) })
}

// What stands before a begin marker is the last line of an earlier upload. If that one broke off
// just after its own begin marker, the line has several.
fn split_off_begin_markers(edit line: List<u8>) -> List<List<u8>> {
  claim old line == line + result.flat_map(marker => marker)
  claim every marker in result { marker.starts_with(begin_marker) }
  claim marker_at(line, begin_marker) is none
  claim every split: Split {
    split.with_line(old line) == split.with_line(line).begun_by_each(result)
  }

  var markers = Deque<List<u8>>()
  while find_marker(line, begin_marker) is some(at) {
    invariant old line == line + markers.items().flat_map(marker => marker)
    invariant every split: Split {
      split.with_line(old line) == split.with_line(line).begun_by_each(markers.items())
    }

    markers.push_front(line.split_off(at))
  }

  markers.into_list()
}

// A marker may follow other text. If a report is cut off in the middle of a line, the next one's
// marker lands on that line, and missing it would give the next one's frames the wrong build.
fn find_marker(line: [u8], marker: Str) -> Int? {
  claim result == marker_at(line, marker)

  line.trim_end().strip_suffix(marker)?.size
}
