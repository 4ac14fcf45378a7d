// Compares the restorer with a plain model, on streams that are cut and paused at random.

import ../retrace { Restorer }

// The host has no mapping for `lost`.
type Build = alpha | beta | gamma | lost
type Line = begin(Leftover) | end | build(Build) | frame | other(List<u8>)

// What an upload that broke off left on the line of the next begin marker.
type Leftover = nothing | half_frame | frame | build(Build)

// The host pushes this many bytes, and then takes this many events.
data Turn { bytes: u8, events: Int where 0 <= it <= 3 }

fn bytes_of(line: Line) -> List<u8> {
  match line {
    :begin(:nothing) => concat(["=== crash report ===\n"])
    :begin(:half_frame) => concat(["\tat a.a(Sou=== crash report ===\n"])
    :begin(:frame) => concat(["\tat a.a(:1)=== crash report ===\n"])
    :begin(:build(build)) => concat(["Build: {build.name}=== crash report ===\n"])
    :end => concat(["=== end of report ===\r\n"])
    :build(build) => concat(["Build: {build.name}\n"])
    :frame => concat(["\tat a.a(:1)\n"])
    :other(bytes) => concat(["> ", bytes.filter(byte => byte != '\n'), " <\n"])
  }
}

// The builds that are named in the report that has this line's start, if it's in one. A name that
// was cut off is empty.
fn builds_around(lines: [Line], at: Size) -> Set<Text> {
  start = lines[..at].find_last_where(line => line is :begin(_) | :end)
  if start is none or start is some(i) and lines[i] is :end { return Set() }

  var builds = Set<Text>()
  for line in lines[(start else 0) + 1..] {
    if line is :begin(:build(_)) { builds.add("") }
    if line is :begin(_) | :end { break }
    if line is :build(build) { builds.add(build.name) }
  }

  builds
}

fn expected_output(lines: [Line]) -> List<u8> {
  var output = List<u8>()
  for at, line in lines {
    has_frame = line is :frame | :begin(:frame)
    if has_frame and builds_around(lines, at).keys() is [build] and build is not "lost" | "" {
      output.extend(bytes_of(line).replace("a.a(:1)", "{build}.App.run(App.java:10)"))
    } else {
      output.extend(bytes_of(line))
    }
  }

  output
}

// Returns false if there was nothing to take.
fn take_event(edit restorer: Restorer, edit output: List<u8>) -> Bool {
  match restorer.next() {
    :needs_input => return false
    :needs_mapping("lost") => restorer.skip("lost")
    :needs_mapping(build) => restorer.supply(build, "{build}.App -> a:\n 1:1:void run():10 -> a")
    :text(line) => output.extend(line)
    :report(report) => output.extend(report.text)
  }

  true
}

fn actual_output(lines: [Line], turns: [Turn]) -> List<u8> {
  input = lines.flat_map(line => bytes_of(line))
  var restorer = Restorer.new(2), output = List<u8>(), rest = input[..]
  for turn in turns {
    chunk = rest.first_items(turn.bytes)
    restorer.push(chunk)
    rest = rest[chunk.size..]
    for _ in 0..turn.events { _ = take_event(edit restorer, edit output) }
  }

  restorer.push(rest)
  restorer.finish()
  while take_event(edit restorer, edit output) {}
  output
}

test "any lines come out as the model says" (lines: List<Line>, turns: List<Turn>) {
  expect actual_output(lines, turns) == expected_output(lines)
}

// Random lines seldom make several good reports, which it takes to fill the cache.
test "whole reports come out as the model says" (reports: List<(Build, Line)>, turns: List<Turn>) {
  lines = reports.flat_map(((build, last)) => [Line.begin(:nothing), :build(build), :frame, last])
  expect actual_output(lines, turns) == expected_output(lines)
}
