// Restores one whole report.

import ./frame { Frame }
import ./mapping { Mapping }
import ./render { render }
import ./resolve { resolve }

pub type Build = named(Text) | missing | conflicting

// Finds the build that a report names. Two different builds may mean that two reports ran
// together, and then there's no telling which frames belong to which.
pub fn build_of(report: [u8]) -> Build {
  spec lines = report.split_inclusive('\n')

  claim if result is :named(build) {
    (any line in lines { build_on(line) == build.bytes })
      and every line in lines { build_on(line) is none or build_on(line) == build.bytes }
  }

  names = report.split_inclusive('\n').filter_map(line => build_on(line))
  first = names.first() else return :missing
  if names.any(name => name != first) { return :conflicting }
  if first.utf8() is some(name) and not name.is_empty() { :named(name) } else { :missing }
}

fn build_on(line: [u8]) -> [u8]? { (try line.strip_prefix("Build:")).trim() }

pub fn restore(report: [u8], mapping: Mapping) -> List<u8> {
  proved require build_of(report) is :named(build) and build == mapping.build

  restore_lines(report.split_inclusive('\n'), mapping).flat_map(line => line)
}

// Returns the text that takes the place of each line.
fn restore_lines(lines: [[u8]], mapping: Mapping) -> List<List<u8>> {
  claim result.size == lines.size
  claim every i, line in lines {
    if Frame.parse(line) is none { result[i] == line }
  }

  frames = lines.map(line => Frame.parse(line))
  readings = resolve(frames, mapping)
  List.filled_by(lines.size, i => {
    if frames[i] is some(frame) and not readings[i].is_empty() {
      render(frame, readings[i], mapping).into_bytes()
    } else {
      copy lines[i]
    }
  })
}
