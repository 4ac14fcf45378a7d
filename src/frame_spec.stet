// Says which lines are frames, by how one is written. Only proofs use it.

import ./format { Format }
import ./frame { Frame }

pub spec fn spells(bytes: [u8], frame: Frame, format: Format) -> Bool {
  head = frame.indent.bytes + "at " + path_of(frame) + "("
  tail = ")".bytes + frame.ending
  if bytes.size < head.size + tail.size { return false }

  location = bytes[head.size..bytes.size - tail.size]
  bytes == head + location + tail
    and is_utf8(bytes)
    and (every byte in frame.indent.bytes { byte is ' ' | '\t' })
    and not path_of(frame).has('(')
    and spells_path(path_of(frame), frame.module_prefix, frame.class, frame.method)
    and spells_location(location, frame.file, frame.line)
    and frame.is_native == match format {
      :plain | :logcat(_) => frame.file == "Native Method"
      :hang(_) => frame.file is "Native Method" | "Native method"
    }
    and every byte in frame.ending.bytes { byte is ' ' | '\t' | '\n' | '\r' | 0x0c }
}

pub spec fn path_of(frame: Frame) -> [u8] {
  frame.module_prefix.bytes + frame.class + "." + frame.method
}

pub spec fn spells_path(path: [u8], module_prefix: [u8], class: [u8], method: [u8]) -> Bool {
  path == module_prefix + class + "." + method
    and (module_prefix.is_empty() or module_prefix.ends_with("/"))
    and not class.is_empty()
    and not method.is_empty()
    and not (path.has(' ')
      or path.has('\t')
      or class.has('/')
      or method.has('/')
      or method.has('.'))
}

pub spec fn spells_location(location: [u8], file: [u8], line: u32?) -> Bool {
  if location.has('(') or location.has(')') { return false }
  if not location.has(':') { return location == file and line is none }

  number = location.strip_prefix(file + ":") else return false
  value = line else return number == "-1" or number == "-2"
  not number.is_empty()
    and (every byte in number { byte is '0'..='9' })
    and value_of_digits(number, 10) == value
}

// The text in the frame's parentheses begins as WebView's or Play services' does.
pub spec fn is_a_vendors(frame: Frame) -> Bool {
  "chromium-".bytes.is_prefix_of(frame.file)
    or ":com.google.android.gms".bytes.is_prefix_of(frame.file)
}
