// Writes a frame out again with its readable names.

import ./frame { Frame }
import ./mapping { Mapping }
import ./resolve { Call, Reading }

// Gives each call a line. If there are several readings, each line says which one it belongs to.
pub fn render(frame: Frame, readings: [Reading], mapping: Mapping) -> Text {
  line_break = if frame.ending.ends_with("\r\n") { "\r\n" } else { "\n" }
  var text = ""
  for index, reading in readings {
    for call in reading {
      if not text.is_empty() { text.add(line_break) }
      text.add(frame.indent)
      if readings.size > 1 { text.add("[{index + 1} of {readings.size}] ") }
      text.add("at {frame.module_prefix}{call.name}({source_file(call, frame, mapping)}")
      if call.line is some(line) { text.add(":{line}") }
      text.add(")")
    }
  }

  text + frame.ending
}

fn source_file(call: Call, frame: Frame, mapping: Mapping) -> Text {
  if frame.file == "Native Method" { return frame.file }

  class = call.name.cut_last('.').0
  if mapping.source_files.get(class) is some(file) { return file }

  // By convention, a file is named after its outermost class.
  simple_name = class.cut_last('.').1 else class
  outermost = if simple_name.starts_with("$") { simple_name } else { simple_name.cut('$').0 }
  if frame.file.cut_last('.') is (stem, some(_)) and stem == outermost { return frame.file }
  "{outermost}.java"
}
