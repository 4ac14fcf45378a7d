// Draws a mapping's entries, writes them as R8 would, and expects to read just those back. The
// proofs about frames start from the entries, so they wouldn't notice one that the reader lost.

import json

import ../src/mapping {
  Entry, InvalidMapping, LineRange, Mapping, Origin, OutlinedLine, SourceLines,
}

type ShortName = a | b
type Method = post | undo | audit
type Source = unchanged | one_line(u32) | two_lines(u32, u32)
type Filler = nothing | blank | comment | unknown_fact | fact_without_id | not_json

data Call { method: Method, is_from_other_class: Bool }

data Member {
  short_name: ShortName,
  range: LineRange?,
  call: Call,
  source: Source,
  // Only code that has a range can be inlined.
  callers: List<(Call, u32)>,
  lists_of_calls: List<List<Method>>,
  is_outline: Bool,
  positions: Map<u32, u32>,
  filler: Filler,
}

data Class { members: List<Member>, has_source_file: Bool }

table text_of(filler: Filler) -> Str {
  :nothing         => ""
  :blank           => " \n"
  :comment         => "# void gone() -> a\n"
  :unknown_fact    => "# \{\"id\":\"com.android.tools.r8.rewriteFrame\"}\n"
  :fact_without_id => "# \{\"methods\":[]}\n"
  :not_json        => "# see \{id: calls}\n"
}

fn fact(id: Str, rest: Str = "") -> Text { "  # \{\"id\":\"{id}\"{rest}}\n" }

fn Member.inlined_into(self) -> List<(Call, u32)> {
  if @range is none { [] } else { @callers }
}

fn Member.line(self, call: Call, numbers: Str) -> Text {
  range = if @range is some(lines) { "{lines.first}:{lines.last}:" } else { "" }
  class = if call.is_from_other_class { "other.Class." } else { "" }
  "  {range}void {class}{call.method.name}(int){numbers} -> {@short_name.name}\n{text_of(@filler)}"
}

fn Member.text(self) -> Text {
  var text = @line(@call, match @source {
    :unchanged => ""
    :one_line(line) => ":{line}"
    :two_lines(first, last) => ":{first}:{last}"
  })

  for (call, line) in @inlined_into() { text.add(@line(call, ":{line}")) }
  for methods in @lists_of_calls {
    text.add(fact("calls", ",\"methods\":{json.encode(names_of(methods))}"))
  }

  if @is_outline { text.add(fact("com.android.tools.r8.outline")) }
  positions = @positions.map((in_outline, in_caller) => "\"{in_outline}\":{in_caller}")
  if not positions.is_empty() {
    text.add(
      fact("com.android.tools.r8.outlineCallsite", ",\"positions\":\{{positions.join(",")}}")
    )
  }

  text
}

fn names_of(methods: [Method]) -> List<Text> { methods.map(method => "App.{method.name}") }

fn table_of(classes: [Class]) -> Text {
  var text = ""
  for number, class in classes {
    text.add("bank.Class{number} -> c{number}:\n")
    if class.has_source_file {
      text.add(fact("sourceFile", ",\"fileName\":\"File{number}.kt\""))
    }

    for at, member in class.members {
      if at > 0 and looks_like_caller(member, class.members[at - 1]) {
        text.add("  int field -> a\n")
      }

      text.add(member.text())
    }
  }

  text
}

fn looks_like_caller(member: Member, above: Member) -> Bool {
  member.short_name == above.short_name
    and member.range is not none
    and member.range == above.range
    and lines_of(member.source) is :fixed(_)
}

fn lines_of(source: Source) -> SourceLines {
  match source {
    :unchanged => :unchanged
    :one_line(line) => :fixed(line)
    :two_lines(first, last) if first < last => :span(LineRange { first, last })
    :two_lines(first, last) => if first == last { :fixed(first) } else { :unknown }
  }
}

fn origin_of(call: Call, lines: SourceLines, class: Str) -> Origin {
  Origin {
    name: "{if call.is_from_other_class { "other.Class" } else { class }}.{call.method.name}",
    lines,
  }
}

fn Member.compiled(self) -> Call { @inlined_into().last()?.0 else @call }

fn expected_entries(members: [Member], class: Str) -> List<Entry> {
  var entries = List<Entry>()
  for member in members {
    callers = member.inlined_into().map(((call, line)) => origin_of(call, :fixed(line), class))
    entries.push(Entry {
      range: member.range,
      origins: [origin_of(member.call, lines_of(member.source), class)] + callers,
      callees: if member.lists_of_calls.is_empty() {
        none
      } else {
        member.lists_of_calls.flat_map(methods => names_of(methods))
      },
      is_outline: members.any(other => other.is_outline and other.compiled() == member.compiled()),
      outlined_lines: member.positions.map((in_outline, in_caller) => OutlinedLine {
        in_outline,
        in_caller,
      }),
    })
  }

  entries
}

test "a table is read as it was written" (classes: [Class; 2], is_cr_lf: Bool) {
  mapping =
    Mapping.parse("1", table_of(classes).replace("\n", if is_cr_lf { "\r\n" } else { "\n" }))
  expect mapping.classes.size == classes.size
  for number, class in classes {
    found = mapping.classes["c{number}"]
    expect found.name == "bank.Class{number}"
    expect (mapping.source_files.get(found.name) else "")
      == if class.has_source_file { "File{number}.kt" } else { "" }
    for short_name in ShortName.all {
      members = class.members.filter(member => member.short_name == short_name)
      expect (found.methods.get(short_name.name) else []) == expected_entries(members, found.name)
    }
  }
}

test "a table that has lost any line's short name is refused" (classes: [Class; 2], choice: u16) {
  var lines = table_of(classes).lines().map(line => copy line)
  lines.retain(line => not line.is_blank() and not line.has('#'))
  at = choice % lines.size
  lines[at] = lines[at].cut_text(" -> ").0 + each("", " -> ")
  expect Mapping.parse("1", lines.join("\n")) fails InvalidMapping.bad_line(at + 1)
}

test "a table that has lost a parenthesis or a line break is refused" (classes: [Class; 2]) {
  contents = table_of(classes) + "# The end.\n"
  lines = contents.split_inclusive('\n').filter(line => not line.is_blank())
  for at, line in lines {
    // Any other comment may hold anything, so what it swallows can't be noticed.
    if line.has('#') and not line.contains("# \{") { continue }
    for lost in ["(", ")", "\n"] {
      if not line.contains(lost) { continue }
      damaged = lines[..at].join("") + line.replace(lost, "") + lines[at + 1..].join("")
      expect Mapping.parse("1", damaged) fails InvalidMapping.bad_line(at + 1)
    }
  }
}

test "a table that has lost the end of any object is refused" (classes: [Class; 2], choice: u16) {
  lines = table_of(classes).lines().map(line => copy line)
  for at, line in lines {
    (indent, some(rest)) = line.cut_text("# \{") else continue
    cut = "{indent}# \{{rest[..choice % rest.size]}"
    damaged = lines[..at] + [cut] + lines[at + 1..]
    expect Mapping.parse("1", damaged.join("\n")) fails InvalidMapping.bad_line(at + 1)
  }
}
