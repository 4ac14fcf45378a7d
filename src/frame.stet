// Recognizes a line of a stack trace, such as "\tat a.b.c(SourceFile:12)".

import ./format { Format }
import ./frame_spec { spells, spells_location, spells_path }
import ./mapping { Class, LineNumber, Mapping, parse_line_number }
import ./text { spaces }

pub data Frame {
  indent: Str,
  // The class loader and module that a JVM may print before the class, as in "app//".
  module_prefix: Str,
  class: Str,
  method: Str,
  // A file's name, or words such as "Unknown Source".
  file: Str,
  line: LineNumber?,
  // The words in place of a file say that the method is native, and so has none.
  is_native: Bool = false,
  // The space at the end, including the line break if there is one.
  ending: Str,
}

const parentheses = ascii_set("()")

// Only a line that holds a whole frame and nothing else is recognized, so that a message which
// quotes a frame stays as it was written.
pub fn Frame.parse(bytes: [u8], format: Format) -> Frame? {
  claim if result is some(frame) { spells(bytes, frame, format) }
  claim every frame: Frame {
    if spells(bytes, frame, format) { result == frame }
  }

  text = try bytes.utf8()
  content = text.trim_end()
  indent = content[..content.skip(0, spaces)]
  call = try (try content[indent.size..].strip_prefix("at ")).strip_suffix(")")

  (path, some(location)) = call.cut('(') else return none
  (module_prefix, class, method) = try parse_path(path)
  (file, line) = try parse_location(location)
  is_native = means_native(file, format)
  ending = text[content.size..]
  Frame { indent, module_prefix, class, method, file, line, is_native, ending }
}

// WebView and Play services run in the app's process with short names of their own, so their frames
// are in no class of the app's mapping.
pub fn Frame.class_in(self, mapping: Mapping) -> read Class? {
  from mapping

  if @file.starts_with("chromium-") or @file.starts_with(":com.google.android.gms") { return none }
  mapping.classes.get(@class)
}

// Android's dumps of threads have a spelling of their own, besides Java's.
fn means_native(file: Str, format: Format) -> Bool {
  file == "Native Method" or (format is :hang(_) and file == "Native method")
}

fn parse_path(path: Str) -> (Str, Str, Str)? {
  claim if result is some(names) { spells_path(path, names.0, names.1, names.2) }
  claim every names: (Str, Str, Str) {
    if spells_path(path, names.0, names.1, names.2) { result == names }
  }

  if path.find_in(spaces) is not none { return none }

  name_start = if path.find_last('/') is some(slash) { slash + 1 } else { 0 }
  (class, some(method)) = path[name_start..].cut_last('.') else return none
  if class.is_empty() or method.is_empty() { return none }
  (path[..name_start], class, method)
}

fn parse_location(location: Str) -> (Str, LineNumber?)? {
  claim if result is some((file, line)) { spells_location(location, file, line) }
  claim every place: (Str, LineNumber?) {
    if spells_location(location, place.0, place.1) { result == place }
  }

  if location.find_in(parentheses) is not none { return none }
  (file, some(number)) = location.cut_last(':') else return (location, none)

  // These are Java's numbers for an unknown line and for a native method.
  if number is "-1" | "-2" { return (file, none) }
  (file, try parse_line_number(number))
}
