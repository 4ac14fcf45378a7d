// Sorts a report's lines into the passages that are restored.

import ./capture { passages_of_capture }
import ./format { Format, format_of }
import ./frame { Frame }
import ./hang { passages_of_hang }
import ./layout_spec { are_laid_out, is_read, is_the_apps }
import ./prefix { Prefix, prefix_size }

// The positions of lines that are read by themselves. Frames are only neighbors if they're
// consecutive in a passage.
pub type Passage = List<Int>

// A line that's in no passage isn't read at all.
pub data Passages {
  // The key and the exception come from this alone. It's the whole of a plain report, a capture's
  // crash or a hang's main thread. It's empty if a capture or a hang has none.
  keyed: Passage,
  others: List<Passage> = [],
}

pub type Layout {
  pub readonly lines: List<[u8]>,
  pub readonly format: Format,
  pub readonly passages: Passages,
}
  claim are_laid_out(@passages, @lines.size)

pub fn layout_of(take lines: List<[u8]>) -> Layout {
  claim result.lines == lines and result.format == format_of(result.lines)
  claim match result.format {
    :plain => result.passages.keyed == range_list(0, result.lines.size)
      and result.passages.others.is_empty()
    :logcat(process) => result.passages == passages_of_capture(result.lines, process)
    :hang(process) => result.passages == passages_of_hang(result.lines, process)
  }

  claim every at in 0..result.lines.size {
    if is_read(result.passages, at) { is_the_apps(result.lines, at) }
  }

  format = format_of(lines)
  passages = match format {
    :plain => Passages { keyed: List.filled_by(lines.size, at => at) }
    :logcat(process) => passages_of_capture(lines, process)
    :hang(process) => passages_of_hang(lines, process)
  }

  Layout { lines, format, passages }
}

// A line of a passage. Only a capture's lines have a prefix.
pub data Line { prefix: [u8], text: [u8] }

pub fn Layout.line(self, at: Int) -> Line {
  require 0 <= at < @lines.size
  claim result.prefix + result.text == @lines[at]
  claim if @format is :logcat(_) {
    if Prefix.parse(@lines[at]) is some(prefix) { result.prefix.size == prefix.size }
  } else {
    result.prefix.is_empty()
  }

  bytes = @lines[at]
  start = if @format is :logcat(_) and prefix_size(bytes) is some(size) { size } else { 0 }
  Line { prefix: bytes[..start], text: bytes[start..] }
}

pub fn Layout.frame(self, at: Int) -> Frame? {
  require 0 <= at < @lines.size

  // The claims about restoring find their frames here too, so they wouldn't notice a slip.
  claim result == Frame.parse(@line(at).text, @format)

  Frame.parse(@line(at).text, @format)
}

pub fn Line.size(self) -> Size { @prefix.size + @text.size }
