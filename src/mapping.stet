// One build's mapping table, read from the mapping.txt that R8 or ProGuard writes.

import json

pub type LineNumber = u32

// Both ends are included.
pub data LineRange { first: LineNumber, last: LineNumber } where first <= last

// How the line number in a frame leads to a line of source.
pub type SourceLines = unchanged | fixed(LineNumber) | span(LineRange) | unknown

// A method of the source. Its name includes its class, as in "com.bank.Ledger.post".
pub data Origin {
  name: Text,
  lines: SourceLines,
  // The table marks this method as one that the compiler made.
  is_synthesized: Bool = false,
}

// A line of an outline, and the line of the calling method that it stands for.
pub data OutlinedLine { in_outline: LineNumber, in_caller: LineNumber }

// A stretch of compiled code. An entry with no range stands for a whole method.
pub data Entry {
  range: LineRange?,
  // The innermost inlined call comes first, and the method that holds the code comes last.
  origins: List<Origin>,
  // The methods of the app that this code can call, if the table lists them.
  callees: List<Text>? = none,
  // An outline is a method that the compiler made of code that several methods had in common.
  is_outline: Bool = false,
  // If this code calls an outline, these lead back to the code that the outline replaced.
  outlined_lines: List<OutlinedLine> = [],
} where origins.size > 0

// The method that was compiled, and that other code calls.
pub fn Entry.method(self) -> Str { @origins[@origins.size - 1].name }

// The methods are listed by short name, which several of them may share.
pub data Class { name: Text, methods: Map<Text, List<Entry>> }

pub type Mapping {
  pub readonly build: Text,
  // By short name.
  pub readonly classes: Map<Text, Class>,
  // By the readable name of a class.
  pub readonly source_files: Map<Text, Text>,
}

pub type InvalidMapping = bad_line(Int) | no_classes

// A table with any bad line is refused whole, since the missing entry could be the true name.
pub fn Mapping.parse(build: Str, contents: [u8]) -> Mapping fails InvalidMapping {
  claim if succeeds { result.build == build }

  var reader = Reader {}, line_number = 0
  for line in contents.split('\n') {
    line_number += 1
    text = line.utf8() else fail :bad_line(line_number)
    reader.read_line(text) catch BadLine(_) { fail :bad_line(line_number) }
  }

  if reader.classes.is_empty() { fail :no_classes }
  reader.close_class()
  var mapping = Mapping { build, classes: reader.classes, source_files: reader.source_files }
  for _, edit class in mapping.classes {
    for _, edit entries in class.methods { spread_outline_marks(edit entries) }
  }

  mapping
}

// R8 marks just one range of an outline.
fn spread_outline_marks(edit entries: [Entry]) {
  var outlines = Set<Text>()
  for entry in entries {
    if entry.is_outline { outlines.add(entry.method()) }
  }

  for edit entry in entries { entry.is_outline = outlines.has(entry.method()) }
}

type BadLine {}

// With its name, this tells a method from all others.
data Signature { return_type: Str, parameters: Str }

// A line that gave a method, and where its origin is kept in its class.
data MethodLine { signature: Signature, short_name: Str, entry_at: Int, origin_at: Int }

type Reader {
  classes: Map<Text, Class> = Map(),
  source_files: Map<Text, Text> = Map(),
  // The rest is about the current class alone.
  method_lines: List<MethodLine> = [],
  // The last of those is the line above, not counting comments and blank lines.
  is_below_method: Bool = false,
  synthesized: Set<(Text, Signature)> = Set(),
}
  // What the reader looks up again is still there.
  claim if @is_below_method { not @method_lines.is_empty() }
  claim every line in @method_lines { has_origin(@classes, line) }

spec fn current_entries(classes: Map<Text, Class>, short_name: Str) -> [Entry] {
  if classes.entry_list().last() is some(class)
      and class.value.methods.get(short_name) is some(entries) {
    entries
  } else {
    []
  }
}

spec fn has_origin(classes: Map<Text, Class>, line: MethodLine) -> Bool {
  current_entries(classes, line.short_name).get(line.entry_at) is some(entry)
    and 0 <= line.origin_at < entry.origins.size
}

fn Reader.read_line(edit self, line: Str) {
  from line

  text = line.trim_prefix("\u{feff}").trim()
  if text.is_empty() { return }
  if text.strip_prefix("#") is some(comment) { return @read_comment(comment.trim()) }

  (left, some(right)) = text.cut_text(" -> ") else fail BadLine {}

  // If a line break was lost, the next entry or comment would pass for part of the short name.
  if right.contains(" -> ") or (right.has('#') and not left.has('#')) { fail BadLine {} }

  if right.strip_suffix(":") is some(short_name) {
    @read_class(left, short_name)
  } else if left.has('(') or left.has(')') {
    @read_method(left, right)
  } else if left.has(' ') and not @classes.is_empty() {
    @is_below_method = false  // This is a field, which no frame names.
  } else {
    fail BadLine {}
  }
}

fn Reader.read_class(edit self, name: Str, short_name: Str) {
  // A short name that comes twice is a sign of two builds' tables in one file.
  if short_name.is_empty() or @classes.has(short_name) { fail BadLine {} }
  @close_class()
  @classes[short_name] = Class { name, methods: Map() }
}

// A mark also covers its method's earlier lines, so marks are applied once their class has ended.
fn Reader.close_class(edit self) {
  if not @synthesized.is_empty() {
    synthesized = replace(edit @synthesized, Set())
    for line in copy @method_lines {
      edit entry = @entry_on(line) else panic("a method's line has an entry")
      edit origin = entry.origins[line.origin_at]
      origin.is_synthesized = synthesized.has((origin.name, line.signature))
    }
  }

  @method_lines.clear()
  @is_below_method = false
}

fn Reader.read_method(edit self, description: Str, short_name: Str) {
  from description, short_name

  follows_same_name = @is_below_method and @method_lines.last()?.short_name == short_name
  edit class = @current_class() else fail BadLine {}
  (range, origin, signature) = parse_method(description, class.name) else fail BadLine {}
  edit entries = class.methods.get_or_insert(short_name, [])

  // The caller of inlined code repeats that code's range, and gives the one line of its call.
  is_caller = follows_same_name and range is not none and origin.lines is :fixed(_)
  if is_caller and edit entries.last() is some(inlined) and inlined.range == range {
    inlined.origins.push(origin)
  } else {
    entries.push(Entry { range, origins: [origin] })
  }

  entry_at = entries.size - 1
  origin_at = entries[entry_at].origins.size - 1
  @method_lines.push(MethodLine { signature, short_name, entry_at, origin_at })
  @is_below_method = true
}

// R8 puts further facts in comments, as JSON objects. Kinds that aren't known here are skipped.
table FactKind     | id: Str {
  source_file      | "sourceFile"
  calls            | "calls"
  synthesized      | "com.android.tools.r8.synthesized"
  outline          | "com.android.tools.r8.outline"
  outline_callsite | "com.android.tools.r8.outlineCallsite"
}

fn kind_of(fact: json.Node) -> FactKind? {
  id = try fact.at("id").as_text()
  FactKind.all.first_where(kind => kind.id == id)
}

// An object that isn't whole, or has text after it, may have lost a fact or swallowed the next
// line.
fn Reader.read_comment(edit self, comment: Str) {
  if not comment.starts_with(`{`) { return }

  // `parse` also refuses an object that repeats a field's name, since there's no telling which of
  // the values is meant. That does no harm in one that's skipped anyway.
  document = json.parse(comment) catch _ {
    if is_whole_and_unknown(comment) { return }
    fail BadLine {}
  }

  kind = kind_of(document.root()) else return
  @read_fact(kind, document.root()) catch json.Error(_) { fail BadLine {} }
}

// This accepts what `json.parse` does, and repeated names too. Without `keep_deeper_raw`, it would
// refuse an object that's nested over 100 levels deep, which `json.parse` doesn't.
fn is_whole_and_unknown(comment: Str) -> Bool {
  options = json.Options { allow_duplicates: true, keep_deeper_raw: true }
  document = json.parse_with(comment, options) catch _ { return false }
  kind_of(document.root()) is none
}

fn Reader.read_fact(edit self, kind: FactKind, fact: json.Node) {
  match kind {
    :source_file => {
      class = @current_class() else fail BadLine {}
      @source_files[class.name] = fact.at("fileName").text()
    }
    :calls => {
      methods = fact.at("methods").decode<List<Text>>()
      @with_entry_above((edit entry) => entry.callees = (entry.callees.take() else []) + methods)
    }
    :synthesized => if @is_below_method and @method_lines.last() is some(line) {
      name = @with_entry_above((edit entry) => copy entry.method())
      @synthesized.add((name, line.signature))
    }
    :outline => @with_entry_above((edit entry) => entry.is_outline = true)
    :outline_callsite => {
      for key, in_caller in fact.at("positions").decode<Map<Text, LineNumber>>() {
        in_outline = parse_line_number(key) else fail BadLine {}
        position = OutlinedLine { in_outline, in_caller }
        @with_entry_above((edit entry) => entry.outlined_lines.push(position))
      }
    }
  }
}

fn Reader.current_class(self) -> edit Class? {
  if @classes.is_empty() { none } else { @classes.value_at(@classes.size - 1) }
}

fn Reader.with_entry_above<T>(edit self, action: fn(edit Entry) -> T) -> T fails BadLine {
  if not @is_below_method { fail BadLine {} }
  line = @method_lines[@method_lines.size - 1]
  edit entry = @entry_on(line) else panic("a method's line has an entry")
  action(edit entry)
}

fn Reader.entry_on(self, line: MethodLine) -> edit Entry? {
  edit class = try @current_class()
  edit entries = try class.methods.get(line.short_name)
  entries.get(line.entry_at)
}

// Reads `1:3:void post(int):40:42`, in which the numbers at either end are optional. A method
// that came from another class has that class in its name.
fn parse_method(description: Str, class_name: Str) -> (LineRange?, Origin, Signature)? {
  from description

  (head, some(tail)) = description.cut_last('(') else return none
  (range, declaration) = try parse_range(head)
  (return_type, some(name)) = declaration.cut(' ') else return none
  if name.is_empty() { return none }

  (parameters, some(numbers)) = tail.cut(')') else return none
  lines = try parse_source_lines(numbers)
  origin = Origin { name: if name.has('.') { name } else { "{class_name}.{name}" }, lines }
  (range, origin, Signature { return_type, parameters })
}

// Returns the range that the text starts with, if it has one, and the rest of the text.
fn parse_range(head: Str) -> (LineRange?, Str)? {
  (first_text, some(after_first)) = head.cut(':') else return (none, head)
  (last_text, some(rest)) = after_first.cut(':') else return none
  first = try parse_line_number(first_text)
  last = try parse_line_number(last_text)
  if first > last { return none }
  (LineRange { first, last }, rest)
}

fn parse_source_lines(text: Str) -> SourceLines? {
  if text.is_empty() { return :unchanged }
  (first_text, last_text) = (try text.strip_prefix(":")).cut(':')
  first = try parse_line_number(first_text)
  last = try parse_line_number(last_text else first_text)

  if first < last {
    :span(LineRange { first, last })
  } else if first == last {
    :fixed(first)
  } else {
    :unknown
  }
}

pub fn parse_line_number(text: Str) -> LineNumber? { u32.of(try text.to_u64()) }
