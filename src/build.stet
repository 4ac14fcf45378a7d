// Finds the build that a report names.

part build_spec

import ./format { Format, format_of }
import ./prefix { Prefix, prefix_size }

pub type Build = named(Text) | missing | conflicting

// Two different builds may mean that two reports ran together, and then there's no telling which
// frames belong to which.
pub fn build_of(report: [u8]) -> Build {
  spec lines = report.split_inclusive('\n')
  spec format = format_of(lines)

  claim if result is :named(build) { not build.is_empty() and all_name(lines, build) }
  claim every build: Text {
    if not build.is_empty() and all_name(lines, build) { result == :named(build) }
  }

  claim (result is :conflicting) == any line in lines {
    build_on(line, format) is some(name) and not all_name(lines, name)
  }

  // A name is only trusted if every line that gives it arrived whole.
  claim if result is :named(_) {
    every line in lines {
      not said_on(line, format).starts_with("Build:") or line.ends_with("\n")
    }
  }

  names = builds_on(report.split_inclusive('\n'))
  first = names.first() else return :missing
  if names.any(name => name != first) { return :conflicting }
  if first.utf8() is some(name) and not name.is_empty() { :named(name) } else { :missing }
}

fn builds_on(lines: [[u8]]) -> List<[u8]> {
  format = format_of(lines)
  lines.filter_map(line => build_on(line, format))
}

// A line with no line break may have lost part of its name, and what's left may be another build's.
pub fn build_on(line: [u8], format: Format) -> [u8]? {
  from line

  spec said = said_on(line, format)

  claim (result is not none) == said.starts_with("Build:")
  claim if result is some(name) {
    if line.ends_with("\n") { name == said["Build:".size..].trim() } else { name.is_empty() }
  }

  name = try (logged_build(line, format) else line.strip_prefix("Build:"))
  if line.ends_with("\n") { name.trim() } else { "".bytes }
}

// Other apps log their builds too, so only the app's own process counts. That's tested last, since
// it's slow to parse every line's prefix.
fn logged_build(line: [u8], format: Format) -> [u8]? {
  from line

  :logcat(process) = format else return none
  name = try line[try prefix_size(line)..].strip_prefix("Build:")
  if Prefix.parse(line)?.process == process { name } else { none }
}
