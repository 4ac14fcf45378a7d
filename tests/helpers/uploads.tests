// Sends one report in any of the three formats, and reads what comes out.

import ../../retrace { Report }
import ./bank { bank, from_main }
import ./host { begin, end, run }

pub fn report_text(lines: [Text]) -> Text { "{begin}{lines.join("\n")}\n{end}" }

pub fn upload(header: Str, lines: [Text], mapping: Str = bank) -> Report {
  run(report_text([header, lines.join("\n")]), _ => mapping).report(0)
}

pub fn plain(lines: [Text], mapping: Str = bank) -> Report { upload("Build: 1", lines, mapping) }

pub fn capture(lines: [Text]) -> Report { upload("Format: logcat 4242\nBuild: 1", lines) }

pub fn hang(lines: [Text]) -> Report { upload("Format: hang 4242\nBuild: 1", lines) }

// The lines as the app's main thread logs them in a capture.
pub fn logged(lines: [Text]) -> List<Text> { lines.map(line => from_main + line) }

// The lines that came out between `Build:` and the end marker.
pub fn body_of(report: Report) -> List<Text> {
  lines = report.text.utf8_lossy().lines().map(line => copy line)
  build_at = lines.find("Build: 1") else panic("the build's line is gone")
  lines[build_at + 1..lines.size - 1]
}
