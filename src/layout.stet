// Sorts a report's lines into the passages that are restored.

// A line of the app's, and its position in the report.
pub data Line { at: Size, text: [u8] }

// Lines that are read by themselves. Frames are only neighbors if they're consecutive in a passage.
pub type Passage = List<Line>

// The key and the exception come from the crash's passage alone.
pub data Layout { crash: Passage, others: List<Passage> = [] }

pub fn layout_of(lines: [[u8]]) -> Layout {
  claim result.others.is_empty() and result.crash.size == lines.size
  claim every at, text in lines { result.crash[at] == Line { at, text } }

  Layout { crash: List.filled_by(lines.size, at => Line { at, text: lines[at] }) }
}

pub spec fn Layout.passages(self) -> [Passage] { [@crash] + @others }
