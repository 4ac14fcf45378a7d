const ledger = """
  Ledger -> a:
      1:3:void post():40:42 -> a
      4:5:void Money.check():7:8 -> a
      4:5:void post():43 -> a
      6:6:void undo(int):50:50 -> a
      7:9:void post():60:69 -> a
      void open() -> b
      void open(int) -> b
      void close(long) -> b
      10:12:void total() -> c
      void audit(int) -> c
      1:5:void deposit() -> d
      5:9:void withdraw(int) -> d
  """

// Writes each reading as "Inner.method:line < Outer.method:line".
fn read(text: Str) -> List<Text> {
  frame = Frame.parse(text) else panic("not a frame")
  readings_of(frame, Mapping.parse("1.0", ledger)).map(calls => calls.map(describe).join(" < "))
}

fn describe(call: Call) -> Text {
  if call.line is some(line) { "{call.name}:{line}" } else { call.name }
}

test "the line picks the method, up to both ends of its range" {
  expect read("at a.a(S:1)") == ["Ledger.post:40"]
  expect read("at a.a(S:3)") == ["Ledger.post:42"]
  expect read("at a.a(S:6)") == ["Ledger.undo:50"]
}

test "inlined calls are expanded" {
  expect read("at a.a(S:5)") == ["Money.check:8 < Ledger.post:43"]
}

test "a line that the mapping can't place isn't made up" {
  expect read("at a.a(S:8)") == ["Ledger.post"]
}

test "without a line that fits, every reading is given once" {
  frame = each("at a.a(S)", "at a.a(S:0)", "at a.a(S:4294967295)")
  expect read(frame) == ["Ledger.post", "Money.check < Ledger.post", "Ledger.undo"]
}

test "overlapping ranges, and methods with none, stay ambiguous" {
  expect read("at a.d(S:5)") == ["Ledger.deposit:5", "Ledger.withdraw:5"]
  expect read("at a.b(S:9)") == ["Ledger.open:9", "Ledger.close:9"]
}

test "a method with no range gets the lines that no range holds" {
  expect read("at a.c(S:12)") == ["Ledger.total:12"]
  expect read("at a.c(S:13)") == ["Ledger.audit:13"]
}

expect read("at a.toString(S:9)") == ["Ledger.toString:9"]
expect read("at java.lang.Thread.run(Thread.java:9)").is_empty()
