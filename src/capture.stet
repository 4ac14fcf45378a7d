// Finds the app's lines in a logcat capture.

import ./layout { Layout, Line }
import ./prefix { Prefix, Writer }

data Logged { writer: Writer, line: Line }

// Each writer has a passage. The crash is split off from its writer's, which parts no neighbors,
// since its first line isn't a frame.
pub fn layout_of_capture(lines: [[u8]], process: [u8]) -> Layout {
  from lines

  all = logged_by(process, lines)
  fatal = all.first_where(logged => logged.line.text.starts_with("FATAL EXCEPTION:"))
  crash = all.filter(logged => is_in_crash(logged, fatal))
  others = all.filter(logged => not is_in_crash(logged, fatal)).group_by(logged => logged.writer)
  Layout { crash: lines_in(crash), others: others.map((_, group) => lines_in(group)) }
}

fn logged_by(process: [u8], lines: [[u8]]) -> List<Logged> {
  from lines

  var all = List<Logged>()
  for at, bytes in lines {
    if Prefix.parse(bytes) is some(prefix) and prefix.process == process {
      line = Line { at, prefix: bytes[..prefix.size], text: bytes[prefix.size..] }
      all.push(Logged { writer: prefix.writer, line })
    }
  }

  all
}

fn is_in_crash(logged: Logged, fatal: Logged?) -> Bool {
  fatal is some(first) and logged.line.at >= first.line.at and logged.writer == first.writer
}

fn lines_in(group: [Logged]) -> List<Line> { group.map(logged => logged.line) }
