// Writes a frame out again with its readable names.

part render_spec, proofs/render

import ./frame { Frame }
import ./mapping { Mapping }
import ./resolve { Call, Reading }

// Gives each call a line that begins with the prefix. If there are several readings, each line says
// which one it belongs to.
pub fn render(prefix: [u8], frame: Frame, readings: [Reading], mapping: Mapping) -> List<u8> {
  claim result == rendering(prefix, frame, readings, mapping)

  line_break = if frame.ending.ends_with("\r\n") { "\r\n" } else { "\n" }
  spec separator = line_break.bytes + prefix
  var text = copy prefix
  for index, reading in readings {
    spec earlier = lines_of(frame, readings, index, mapping)

    invariant text == prefix + earlier.join(separator)
    invariant (text.size == prefix.size) == earlier.is_empty()

    for done, call in reading {
      spec written =
        earlier + reading[..done].map(each => line_of(each, index, readings.size, frame, mapping))

      invariant text == prefix + written.join(separator)
      invariant (text.size == prefix.size) == written.is_empty()

      if text.size > prefix.size {
        text.extend(line_break)
        text.extend(prefix)
      }

      add_line(edit text, call, index, readings.size, frame, mapping)
    }
  }

  text.extend(frame.ending)
  text.shrink_to_fit()  // It's kept until the whole report is written, and half of it may be spare.
  text
}

fn add_line(
  edit text: List<u8>,
  call: Call,
  index: Size,
  count: Size,
  frame: Frame,
  mapping: Mapping,
) {
  claim text == old text + line_of(call, index, count, frame, mapping)

  text.extend(frame.indent)
  if count > 1 { text.extend("[{index + 1} of {count}] ") }
  text.extend("at ")
  text.extend(frame.module_prefix)
  text.extend(call.name)
  text.extend("(")
  text.extend(source_file(call.name, frame, mapping))
  if call.line is some(line) { text.extend(":{line}") }
  text.extend(")")
}

pub fn source_file(method: Str, frame: Frame, mapping: Mapping) -> Text {
  if frame.is_native { return frame.file }

  class = method.cut_last('.').0
  if mapping.source_files.get(class) is some(file) { return file }

  // By convention, a file is named after its outermost class.
  simple_name = class.cut_last('.').1 else class
  outermost = if simple_name.starts_with("$") { simple_name } else { simple_name.cut('$').0 }
  if frame.file.cut_last('.') is (stem, some(_)) and stem == outermost { return frame.file }
  "{outermost}.java"
}
