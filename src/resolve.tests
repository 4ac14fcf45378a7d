const ledger = """
  Ledger -> a:
      1:3:void post():40:42 -> a
      4:5:void Money.check():7:8 -> a
      4:5:void post():43 -> a
      6:6:void undo(int):50:50 -> a
      7:9:void post():60:69 -> a
      void open() -> b
      void open(int) -> b
      void close(long) -> b
      10:12:void total() -> c
      void audit(int) -> c
      1:5:void deposit() -> d
      5:9:void withdraw(int) -> d
      void settle():40:42 -> e
  """

// Writes each reading as "Inner.method:line < Outer.method:line".
fn read(text: Str) -> List<Text> {
  frame = Frame.parse(text, :plain) else panic("not a frame")
  resolve([frame], Mapping.parse("1.0", ledger))[0].map(calls => calls.map(describe).join(" < "))
}

fn describe(call: Call) -> Text {
  if call.line is some(line) { "{call.name}:{line}" } else { call.name }
}

test "the line picks the method, up to both ends of its range" {
  expect read("at a.a(S:1)") == ["Ledger.post:40"]
  expect read("at a.a(S:3)") == ["Ledger.post:42"]
  expect read("at a.a(S:6)") == ["Ledger.undo:50"]
}

test "inlined calls are expanded" {
  expect read("at a.a(S:5)") == ["Money.check:8 < Ledger.post:43"]
}

test "a line that the mapping can't place isn't made up" {
  expect read("at a.a(S:8)") == ["Ledger.post"]
  expect read("at a.e(S:1)") == ["Ledger.settle"]
}

test "without a line that fits, every reading is given once" {
  frame = each("at a.a(S)", "at a.a(S:0)", "at a.a(S:4294967295)")
  expect read(frame) == ["Ledger.post", "Money.check < Ledger.post", "Ledger.undo"]
}

test "overlapping ranges, and methods with none, stay ambiguous" {
  expect read("at a.d(S:5)") == ["Ledger.deposit:5", "Ledger.withdraw:5"]
  expect read("at a.b(S:9)") == ["Ledger.open:9", "Ledger.close:9"]
}

test "a method with no range gets the lines that no range holds" {
  expect read("at a.c(S:12)") == ["Ledger.total:12"]
  expect read("at a.c(S:13)") == ["Ledger.audit:13"]
}

expect read("at a.toString(S:9)") == ["Ledger.toString:9"]
expect read("at java.lang.Thread.run(Thread.java:9)").is_empty()

// Each short name is ambiguous without a line, apart from `m` and `<clinit>`.
const screen = """
  App -> a:
      void main() -> m
      # \{"id":"calls","methods":["App.pay","App.check"]}
      1:1:void pay() -> x
      # \{"id":"calls","methods":["App.post"]}
      2:2:void cancel(int) -> x
      # \{"id":"calls","methods":["App.undo","App.check"]}
      1:1:void round() -> y
      1:1:void post():7 -> y
      2:2:void undo(int) -> y
      3:3:void check(long) -> y
      1:1:void listed() -> z
      # \{"id":"calls","methods":[]}
      2:2:void unlisted(int) -> z
      void <clinit>() -> <clinit>
  """

// Returns the compiled methods that each line can be in.
fn methods_of(lines: [Str]) -> List<Text> {
  frames = lines.map(line => Frame.parse(line, :plain))
  resolve(frames, Mapping.parse("1.0", screen)).map(readings => {
    readings.map(calls => calls[calls.size - 1].name.trim_prefix("App.")).join("|")
  })
}

test "a caller narrows its callee, and a callee its caller" {
  expect methods_of(["at a.y()", "at a.x(:1)"]) == ["post", "pay"]
  expect methods_of(["at a.y(:2)", "at a.x()"]) == ["undo", "cancel"]
}

test "narrowing carries along the stack" {
  expect methods_of(["at a.y()", "at a.x()", "at a.m()"]) == ["post", "pay", "main"]
}

test "all that remain possible are kept" {
  expect methods_of(["at a.y()", "at a.x(:2)"]) == ["undo|check", "cancel"]
  expect methods_of(["at a.y()", "at a.z()"]) == ["post|undo|check", "unlisted"]
  expect methods_of(["at a.<clinit>()", "at a.z()"]) == ["<clinit>", "listed|unlisted"]
}

test "frames with something between them aren't neighbors" {
  between = each(
    "... 3 more",
    "Thread 2:",
    "at java.lang.reflect.Method.invoke(Native Method)",
    "at x.Y.z(:gms (1):1)",
  )
  expect methods_of(["at a.y()", between, "at a.x(:1)"]) == ["post|undo|check", "", "pay"]
}

test "frames that contradict each other aren't narrowed, but other stacks still are" {
  lines: List<Str> = ["at a.y(:2)", "at a.x()", "at a.m()", "", "at a.y()", "at a.m()"]
  expect methods_of(lines) == ["undo", "pay|cancel", "main", "", "check", "main"]
}

const outlined = """
  App$$ExternalSyntheticOutline0 -> b:
      1:1:int m():0:0 -> a
      # \{"id":"com.android.tools.r8.outline"}
      2:3:int m():1:2 -> a
  App -> a:
      4:4:int pay():98:98 -> x
      5:5:int Money.check():7:7 -> x
      5:5:int pay():100 -> x
      27:27:int pay():0:0 -> x
      # \{"id":"com.android.tools.r8.outlineCallsite","positions":\{"1":4,"2":5}}
  """

fn read_call_of(callee: Str) -> List<Text> {
  frames = [Frame.parse(callee, :plain), Frame.parse("at a.x(:27)", :plain)]
  resolve(frames, Mapping.parse("1.0", outlined))[1].map(calls => calls.map(describe).join(" < "))
}

test "an outline's line tells which code of its caller was running" {
  expect read_call_of("at b.a(:1)") == ["App.pay:98"]
  expect read_call_of("at b.a(:2)") == ["Money.check:7 < App.pay:100"]
}

test "without that line, all the code that the outline replaced is possible" {
  callee = each("at b.a()", "at b.a(:3)", "at a.x(:1)", "at java.util.List.get(:1)", "text")
  expect read_call_of(callee) == ["App.pay:98", "Money.check:7 < App.pay:100"]
}
