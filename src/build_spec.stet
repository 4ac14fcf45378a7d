// Says which lines name a build. Only proofs use it.

part of build

// Whether there are `Build:` lines, and they all give this name.
pub spec fn all_name(lines: [[u8]], name: [u8]) -> Bool {
  format = format_of(lines)
  (any line in lines { build_on(line, format) == name }) and every line in lines {
    build_on(line, format) is none or build_on(line, format) == name
  }
}

// A line without its prefix if the app logged it in a capture, and otherwise the whole line.
spec fn said_on(line: [u8], format: Format) -> [u8] {
  if format is :logcat(process)
      and Prefix.parse(line) is some(prefix)
      and prefix.process == process {
    line[prefix.size..]
  } else {
    line
  }
}
