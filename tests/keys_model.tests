// Compares a key with one that's worked out from the calls that somebody wrote.

import codec
import json
import sha256

import ../retrace { Report }
import ./helpers/host { begin, run }

table Method       | class: Str                       | returns: Str | simple_name: Str | parameters: Str | is_made_up: Bool {
  post             | "App"                            | "void"       | "post"           | "long"          | false
  overload         | "App"                            | "void"       | "post"           | "int"           | false
  other_result     | "App"                            | "int"        | "post"           | "long"          | false
  other_class      | "access$0"                       | "void"       | "post"           | "long"          | false
  accessor         | "App"                            | "void"       | "access$000"     | ""              | true
  short_accessor   | "Job"                            | "void"       | "access$7"       | ""              | true
  lambda           | "Job$$Lambda$1"                  | "void"       | "run"            | ""              | true
  external         | "Job$$ExternalSyntheticLambda0"  | "void"       | "run"            | ""              | true
  internal_lambda  | "Job$$InternalSyntheticLambda$1" | "void"       | "run"            | ""              | true
  lambda_body      | "App"                            | "void"       | "$r8$lambda$x"   | ""              | true
  nest             | "App"                            | "void"       | "-$$Nest$mpost"  | ""              | true
  one_dollar       | "Job$Lambda$1"                   | "void"       | "run"            | ""              | false
  no_digits        | "App"                            | "void"       | "access$"        | ""              | false
  not_just_digits  | "App"                            | "void"       | "access$1x"      | ""              | false
  not_at_the_start | "App"                            | "void"       | "myaccess$10"    | ""              | false
}

data Line { method: Method, is_marked: Bool, spells_out_class: Bool }

// Entry i of a list has the range i:i.
data Entry { class: Class, short_name: ShortName, inlined: Line?, outer: Line }

table Class | readable: Str {
  a         | "App"
  b         | "Job"
}

type ShortName = x | y
type Position = Int where 0 <= it < 6
type Frame = placed(Position) | without_line(Position) | unmapped(Method)

fn Entry.lines(self) -> List<Line> { [@inlined, @outer].filter_map(line => line) }

fn table_of(entries: [Entry], has_marks: Bool) -> Text {
  var contents = ""
  for class in Class.all {
    contents.add("{class.readable} -> {class.name}:\n")
    for i, entry in entries {
      if entry.class != class { continue }
      for line in entry.lines() {
        method = line.method
        is_qualified = line.spells_out_class or method.class != class.readable
        name = if is_qualified { name_of(line) } else { method.simple_name }
        declaration = "{method.returns} {name}({method.parameters})"
        contents.add(" {i}:{i}:{declaration}:9 -> {entry.short_name.name}\n")
        if has_marks and line.is_marked {
          contents.add("# A comment\n# \{\"id\":\"com.android.tools.r8.synthesized\"}\n")
        }
      }
    }
  }

  contents
}

fn name_of(line: Line) -> Text { "{line.method.class}.{line.method.simple_name}" }

fn is_written(method: Method, class: Class, entries: [Entry]) -> Bool {
  lines = entries.filter(entry => entry.class == class).flat_map(entry => entry.lines())
  not method.is_made_up and not lines.any(line => line.method == method and line.is_marked)
}

// What a frame adds to a key, if it can be in any of these entries.
fn calls_of(possible: [Entry], entries: [Entry]) -> List<Text> {
  var choices = Set<List<Text>>()
  for entry in possible {
    names = entry.lines().map(name_of)
    alike = possible.filter(other => other.lines().map(name_of) == names)
    var written = List<Text>()
    for at, name in names {
      if alike.any(other => is_written(other.lines()[at].method, other.class, entries)) {
        written.push(name)
      }
    }

    choices.add(written)
  }

  if choices.keys() is [only] { return only }
  [choices.keys().sorted().map(names => names.join(" ")).join("|")]
}

fn expected_key(entries: [Entry], stack: [Frame]) -> Text {
  var mapped = List<Text>(), unmapped = List<Text>()
  for frame in stack {
    match frame {
      :placed(i) => mapped.append(calls_of([entries[i]], entries))
      :without_line(i) => {
        possible = entries.filter(entry => path_of(entry) == path_of(entries[i]))
        mapped.append(calls_of(possible, entries))
      }
      :unmapped(method) => if not method.is_made_up {
        unmapped.push("android.{method.class}.{method.simple_name}")
      }
    }
  }

  calls = copy (if mapped.is_empty() { unmapped } else { mapped }).first_items(5)
  digest = sha256.sha256("[\{\"exception\":\"java.lang.Error\",\"calls\":{json.encode(calls)}}]")
  codec.hex(digest[..16])
}

fn path_of(entry: Entry) -> Text { "{entry.class.name}.{entry.short_name.name}" }

fn restored(entries: [Entry], stack: [Frame], has_marks: Bool) -> Report {
  frames = stack.map(frame => match frame {
    :placed(i) => "at {path_of(entries[i])}(:{i})\n"
    :without_line(i) => "at {path_of(entries[i])}()\n"
    :unmapped(method) => "at android.{method.class}.{method.simple_name}(:1)\n"
  })

  stream = "{begin}Build: 1\njava.lang.Error\n{frames.join("")}"
  run(stream, _ => table_of(entries, has_marks)).report(0)
}

test "a key has the top five calls that somebody wrote" (entries: [Entry; 6], stack: List<Frame>) {
  expect restored(entries, stack, has_marks: true).key == expected_key(entries, stack)
}

test "marks change nothing in the text" (entries: [Entry; 6], stack: List<Frame>) {
  expect restored(entries, stack, has_marks: true).text
    == restored(entries, stack, has_marks: false).text
}

// Drawn stacks seldom lack a mapped call.
test "unmapped calls count just if somebody wrote them" (
  entries: [Entry; 6],
  methods: List<Method>,
) {
  stack = methods.map(method => Frame.unmapped(method))
  expect restored(entries, stack, has_marks: true).key == expected_key(entries, stack)
}
