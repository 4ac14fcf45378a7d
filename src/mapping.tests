fn entries_of(members: Str) -> List<Entry> {
  mapping = Mapping.parse("1.0", "com.bank.Ledger -> a:\n{members}")
  mapping.classes["a"].methods["a"]
}

fn names_in(members: Str) -> List<List<Text>> {
  entries_of(members).map(entry => entry.origins.map(origin => origin.name))
}

test "a table gives its classes, methods and source files" {
  contents = """
    # compiler: R8
    # \{"id":"com.android.tools.r8.mapping","version":"2.2"}
    com.bank.Ledger -> a.b:
    # \{"id":"sourceFile","fileName":"Books.kt"}
        long balance -> a
        1:3:void post(int,java.lang.String[]):40:42 -> a

    com.bank.Empty -> a.c:
    """
  mapping = Mapping.parse("1.0", each(contents, "\u{feff}" + contents.replace("\n", "\r\n")))

  expect mapping.build == "1.0"
  expect mapping.classes.keys() == ["a.b", "a.c"]
  expect mapping.source_files.get("com.bank.Ledger") == "Books.kt"
  expect mapping.classes["a.b"].methods["a"] == [
    Entry {
      range: LineRange { first: 1, last: 3 },
      origins: [
        Origin { name: "com.bank.Ledger.post", lines: :span(LineRange { first: 40, last: 42 }) },
      ],
    },
  ]
}

test "each way of giving source lines is read" {
  (method, lines) = each(
    ("void post()", SourceLines.unchanged),
    ("1:3:void post()", :unchanged),
    ("1:3:void post():40", :fixed(40)),
    ("1:3:void post():40:40", :fixed(40)),
    ("11:13:void post():1:3", :span(LineRange { first: 1, last: 3 })),
    ("1:3:void post():40:49", :span(LineRange { first: 40, last: 49 })),
    ("1:3:void post():42:40", :unknown),
    ("void post():40:42", :span(LineRange { first: 40, last: 42 })),
  )
  expect entries_of("  {method} -> a")[0].origins[0].lines == lines
}

test "lines that repeat a range are one chain of inlined calls" {
  members = """
    1:2:void com.bank.Money.check():7:8 -> a
    # A comment doesn't break the chain.
    1:2:void audit():60:60 -> a
    1:2:void post():41 -> a
    3:3:void post():42 -> a
    """
  expect names_in(members) == [
    ["com.bank.Money.check", "com.bank.Ledger.audit", "com.bank.Ledger.post"],
    ["com.bank.Ledger.post"],
  ]
}

test "methods that only happen to share a range stay apart" {
  members = each(
    "1:2:void post() -> a\n1:2:void undo(int) -> a",
    "1:2:void post():5:6 -> a\n1:2:void undo(int):8:9 -> a",
    "void post():5 -> a\nvoid undo(int):8 -> a",
    "1:2:void post():5 -> a\n1:2:void close():6 -> b\n1:2:void undo(int):8 -> a",
  )
  expect names_in(members) == [["com.bank.Ledger.post"], ["com.bank.Ledger.undo"]]
}

test "a list of calls belongs to the entry above it" {
  members = """
    1:1:void post() -> a
    # \{"id":"calls","methods":["Money.check"]}
    # \{"id":"calls","methods":["Money.round"]}
    2:2:void post() -> a
    3:3:void undo() -> a
    # \{"id":"calls","methods":[]}
    """
  entries = entries_of(members)
  expect entries[0].callees == ["Money.check", "Money.round"]
  expect entries[1].callees is none
  expect entries[2].callees is some([])
}

const mark = `# {"id":"com.android.tools.r8.synthesized"}`

fn marks_in(members: Str) -> List<List<Bool>> {
  entries_of(members).map(entry => entry.origins.map(origin => origin.is_synthesized))
}

test "a mark covers each line of its method, and no overload or inlined call" {
  members = """
    1:1:void post(int):5 -> a
    2:2:void check():7 -> a
    2:2:void post(int):6 -> a
    # Other comments don't count.
    {mark}
    3:3:void com.bank.Ledger.post(int):5 -> a
    3:3:void undo():9 -> a
    4:4:void post(long):5 -> a
    5:5:int post(int):5 -> a
    """
  expect marks_in(members) == [[true], [false, true], [true, false], [false], [false]]
}

test "a mark under a class or a field, or in another class, changes nothing" {
  members = each(
    "{mark}\nvoid post() -> a",
    "void post() -> a\nint count -> a\n{mark}",
    "void post() -> a\nJob -> b:\n{mark}",
    "void post() -> a\nJob -> b:\nvoid com.bank.Ledger.post() -> a\n{mark}",
  )
  expect marks_in(members) == [[false]]
}

expect Mapping.parse("1.0", "{mark}\nJob -> b:").classes.size == 1

test "a bad line is refused by its number" {
  line = each(
    "com.bank.Other -> a:",
    "com.bank.Other -> :",
    "com.bank.Other -> b",
    "  1:2:void post(",
    "  1:2:void post( -> a",
    "  1:void post() -> a",
    "  2:1:void post() -> a",
    "  1:4294967296:void post() -> a",
    "  1:2:post() -> a",
    "  1:2:void () -> a",
    "  1:2:void post():x -> a",
    `# {"id":"sourceFile"}`,
    `# {"id":"calls","methods":[]}`,
    `# {"id":"com.android.tools.r8.outline"}`,
  )
  expect Mapping.parse("1.0", "com.bank.Ledger -> a:\n{line}\n") fails :bad_line(2)
}

test "a damaged line doesn't swallow a method" {
  line = each(
    "1:3:void postlong):40:42 -> a",
    "long balance -> a    1:3:void post(long):40:42 -> a",
    "1:3:void post(long):40:42 -> acom.bank.Money -> b:",
    "1:3:void post(long):40:42 -> a  {mark}",
  )
  expect entries_of("{line}\n4:5:void undo() -> a") fails :bad_line(2)
}

// Kotlin allows spaces in a name.
expect names_in("int my count -> my count\nvoid my post() -> a") == [["com.bank.Ledger.my post"]]

test "an outline's call with a bad position is refused" {
  positions = each(`{"x":4}`, `{"1":-4}`, `{"4294967296":4}`, `[4]`)
  fact = `# {"id":"com.android.tools.r8.outlineCallsite","positions":` + positions + "}"
  expect entries_of("1:1:void post() -> a\n{fact}") fails :bad_line(3)
}

expect Mapping.parse("1.0", "  void post() -> a") fails :bad_line(1)
expect Mapping.parse("1.0", "  int count -> a") fails :bad_line(1)
expect Mapping.parse("1.0", ['#', '\n', 0xff]) fails :bad_line(2)
expect Mapping.parse("1.0", "# compiler: R8\n") fails :no_classes
