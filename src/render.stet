// Writes a frame out again with its readable names.

part render_spec, proofs/render

import ./frame { Frame }
import ./mapping { Mapping }
import ./resolve { Call, Reading }

// Gives each call a line. If there are several readings, each line says which one it belongs to.
pub fn render(frame: Frame, readings: [Reading], mapping: Mapping) -> Text {
  claim result == rendering(frame, readings, mapping)

  line_break = if frame.ending.ends_with("\r\n") { "\r\n" } else { "\n" }
  var text = ""
  for index, reading in readings {
    spec earlier = lines_of(frame, readings, index, mapping)

    invariant text == earlier.join(line_break) and text.is_empty() == earlier.is_empty()

    for done, call in reading {
      spec written =
        earlier + reading[..done].map(each => line_of(each, index, readings.size, frame, mapping))

      invariant text == written.join(line_break) and text.is_empty() == written.is_empty()

      if not text.is_empty() { text.add(line_break) }
      add_line(edit text, call, index, readings.size, frame, mapping)
    }
  }

  text + frame.ending
}

fn add_line(edit text: Text, call: Call, index: Size, count: Size, frame: Frame, mapping: Mapping) {
  claim text == old text + line_of(call, index, count, frame, mapping)

  text.add(frame.indent)
  if count > 1 { text.add("[{index + 1} of {count}] ") }
  text.add("at {frame.module_prefix}{call.name}({source_file(call.name, frame, mapping)}")
  if call.line is some(line) { text.add(":{line}") }
  text.add(")")
}

pub fn source_file(method: Str, frame: Frame, mapping: Mapping) -> Text {
  if frame.file == "Native Method" { return frame.file }

  class = method.cut_last('.').0
  if mapping.source_files.get(class) is some(file) { return file }

  // By convention, a file is named after its outermost class.
  simple_name = class.cut_last('.').1 else class
  outermost = if simple_name.starts_with("$") { simple_name } else { simple_name.cut('$').0 }
  if frame.file.cut_last('.') is (stem, some(_)) and stem == outermost { return frame.file }
  "{outermost}.java"
}
