// Sorts a report's lines into the passages that are restored.

import ./capture { layout_of_capture }
import ./format { format_of }
import ./frame { Frame }
import ./hang { layout_of_hang }

// A line of the app's, and its position in the report. Only a capture's lines have a prefix.
pub data Line { at: Size, prefix: [u8] = [], text: [u8], is_in_dump: Bool = false }

pub fn Line.size(self) -> Size { @prefix.size + @text.size }

// A dump has a spelling of its own for a native method.
pub fn Line.frame(self) -> Frame? {
  var frame = try Frame.parse(@text)
  if @is_in_dump and frame.file == "Native method" { frame.is_native = true }
  frame
}

// Lines that are read by themselves. Frames are only neighbors if they're consecutive in a passage.
pub type Passage = List<Line>

// The key and the exception come from the crash's passage alone, which is empty if there's no
// crash. A line that's in no passage isn't read at all.
pub data Layout { crash: Passage, others: List<Passage> = [] }

pub fn layout_of(lines: [[u8]]) -> Layout {
  claim if format_of(lines) is :plain {
    result.others.is_empty()
      and result.crash.size == lines.size
      and every at, text in lines { result.crash[at] == Line { at, text } }
  }

  match format_of(lines) {
    :plain => Layout { crash: List.filled_by(lines.size, at => Line { at, text: lines[at] }) }
    :logcat(process) => layout_of_capture(lines, process)
    :hang(process) => layout_of_hang(lines, process)
  }
}

pub spec fn Layout.passages(self) -> [Passage] { [@crash] + @others }
