// Tells whether a report is too costly to restore, without restoring it. README.md has the rules.
//
// The numbers were chosen so that a unit of cost takes up to about 4 bytes of memory. If restoring
// gets a new kind of work, count it here, and add a `swelling` for it to go/growth_test.go. That
// file's `shape`s mix several sizes, to test that the numbers are high enough.
//
// That memory includes a list's spare room. A block of up to 1 KB may be rounded up by half, and
// still counts after it's freed. So run slow/limit.sh after any change in what restoring allocates.

import ./format { Format }
import ./frame { Frame }
import ./layout { Layout, Line, Passage, layout_of }
import ./layout_spec { ascends_below }
import ./mapping { Entry, Mapping }
import ./render { source_file }
import ./resolve { calls_outline, candidates, entries_of }
import ./trace_line { class_named_on }

pub const max_cost = 250_000_000

const line_cost = 70
const min_text_cost = 48
const label_cost = 16
const copied_call_cost = 100
const listed_call_cost = 16
const searched_entry_cost = 4

// A frame's line pays for searching this many, so that a frame in a long method is still ordinary.
const max_free_entries = 5000

// A key makes several copies of a name. The rest of a call's cost covers them up to this size.
const max_ordinary_name = 100

// A frame's calls are copied several times as they're merged and sorted, and its *width* is the
// cost of that. The next frame uses the same memory, so only the widest pays, for what exceeds
// this.
const free_width = 1_000_000

type Budget { left: Size, frame_width: Size = 0, paid_width: Size = free_width }
type OverBudget {}

// This stops counting at the limit, so that it's never costly itself.
pub fn costs_more_than(limit: Size, report: [u8], mapping: Mapping) -> Bool {
  var budget = Budget { left: limit }
  budget.spend_on_report(report, mapping) catch OverBudget(_) { return true }
  false
}

fn Budget.spend(edit self, cost: Size) fails OverBudget {
  if cost > @left { fail OverBudget {} }
  @left -= cost
}

fn Budget.spend_on_report(edit self, report: [u8], mapping: Mapping) {
  // The lines are paid for first, since their layout takes memory.
  lines = report.split_inclusive('\n')
  @spend(line_cost * lines.size)

  layout = layout_of(lines)
  var is_read = List.filled(layout.lines.size, false)
  @spend_on_passage(layout, layout.passages.keyed, edit is_read, mapping)
  for passage in layout.passages.others {
    @spend_on_passage(layout, passage, edit is_read, mapping)
  }

  for at, line in layout.lines {
    if not is_read[at] { @spend_on_text(line.size) }
  }
}

fn Budget.spend_on_passage(
  edit self,
  layout: Layout,
  passage: Passage,
  edit is_read: [Bool],
  mapping: Mapping,
) {
  proved require is_read.size == layout.lines.size and ascends_below(passage, layout.lines.size)

  // A run of neighbors is only narrowed if one of its frames picks several entries.
  var unpaid = List<read Entry>(), is_narrowed = false
  for at in passage {
    is_read[at] = true
    picked = @spend_on_line(layout.line(at), layout.format, mapping)
    if picked.is_empty() {
      unpaid.clear()
      is_narrowed = false
    } else if picked.size > 1 {
      is_narrowed = true
    }

    unpaid.append(picked)
    while is_narrowed and unpaid.pop() is some(entry) { @spend_on_narrowing(entry) }
  }
}

// Returns the entries that the line picks.
fn Budget.spend_on_line(
  edit self,
  line: Line,
  format: Format,
  mapping: Mapping,
) -> List<read Entry> {
  from mapping

  frame = Frame.parse(line.text, format) else {
    @spend_on_text(line.size())
    if class_named_on(line.text, mapping) is some(class) { @spend(name_cost(class.name)) }
    return []
  }

  class = frame.class_in(mapping) else {
    @spend_on_text(line.size())
    return []
  }

  @frame_width = 0
  entries = entries_of(frame, mapping)
  if entries.is_empty() {
    @spend_on_call("{class.name}.{frame.method}", frame, line, mapping)
  }

  if entries.size > max_free_entries { @spend(searched_entry_cost * entries.size) }

  picked = candidates(entries, frame.line)
  for entry in picked {
    @spend_on_calls(entry, frame, line, mapping)
    if picked.size > 1 { @spend_on_labels(entry) }
    if not calls_outline(entry, frame) { continue }
    for position in entry.outlined_lines {
      @spend(searched_entry_cost * entries.size)
      for replaced in candidates(entries, position.in_caller) {
        @spend_on_calls(replaced, frame, line, mapping)
        @spend_on_labels(replaced)
      }
    }
  }

  picked
}

fn Budget.spend_on_calls(edit self, entry: Entry, frame: Frame, line: Line, mapping: Mapping) {
  for origin in entry.origins { @spend_on_call(origin.name, frame, line, mapping) }
}

// Each call repeats parts of its frame's line, such as the prefix and the indent.
fn Budget.spend_on_call(edit self, name: Str, frame: Frame, line: Line, mapping: Mapping) {
  @widen_frame(copied_call_cost + name.size)
  @spend_on_text(name_cost(name) + source_file(name, frame, mapping).size + line.size())
}

fn Budget.widen_frame(edit self, width: Size) {
  @frame_width = Size.of(@frame_width + width) else fail OverBudget {}
  if @frame_width > @paid_width {
    @spend(@frame_width - @paid_width)
    @paid_width = @frame_width
  }
}

// A key is made from JSON, which writes a quote or a backslash as two bytes.
fn name_cost(name: Str) -> Size {
  escapes = name.bytes.count(byte => byte is '"' | '\\')
  name.size + escapes + if name.size > max_ordinary_name { name.size / 4 } else { 0 }
}

// Where there are several readings, each call has a label such as "[1 of 2] ".
fn Budget.spend_on_labels(edit self, entry: Entry) { @spend(label_cost * entry.origins.size) }

fn Budget.spend_on_text(edit self, size: Size) { @spend(max(size, min_text_cost)) }

fn Budget.spend_on_narrowing(edit self, entry: Entry) {
  @spend(entry.method().size)
  if entry.callees is some(methods) {
    for method in methods { @spend(listed_call_cost + method.size) }
  }
}
