// Each cost is worked out by hand from the table in README.md.

const app = """
  App -> a:
      1:1:void check():7:7 -> a
      1:1:void post():40 -> a
      # \{"id":"calls","methods":["App.undo","x.Y.z"]}
      2:2:void undo() -> a
      9:9:void pay() -> a
      # \{"id":"com.android.tools.r8.outlineCallsite","positions":\{"1":1,"2":2}}
  com.bank.feature.payments.Confirmation -> b:
  com.bank.feature.payments.Cancellation -> c:
  # \{"id":"sourceFile","fileName":"Pay.kt"}
  """

fn expect_cost(report: Str, cost: Size, contents: Str = app) {
  mapping = Mapping.parse("1", contents)
  expect costs_more_than(cost - 1, report, mapping)
  expect not costs_more_than(cost, report, mapping)
}

test "a line that stays costs its size, at least 48, and the size of any class that it names" {
  expect_cost("\n\n", 2 * (70 + 48))
  expect_cost(" ".repeat(100) + each("at x.Y.z()\n", "other text\n"), 70 + 111)
  expect_cost(each("b: 7\n", "Caused by: b\n", `Exception in thread "io" b:`), 70 + 48 + 38)
}

test "another vendor's frame costs what a line that stays does" {
  expect_cost("at a.a(chromium-)\n", 70 + 48)
}

test "a call costs its name, its file and its frame's line, and at least 48" {
  expect_cost("at b.run()\n", 70 + 42 + 17 + 11)
  expect_cost("    at c.run()\n", 70 + 42 + 6 + 15)
  expect_cost("at a.a(:1)\n", 70 + 2 * 48)
}

test "narrowing costs something just in a run that has an ambiguous frame" {
  placed = 70 + 2 * 48
  narrowed_post = 8 + (16 + 8) + (16 + 5)
  ambiguous = 70 + 4 * (48 + 16) + narrowed_post + 8 + 7
  expect_cost("at a.a(:1)\nat a.a()\nat a.a(:1)", ambiguous + 2 * (placed + narrowed_post))
  expect_cost("at a.a(:1)\n\nat a.a()\n\nat a.a(:1)", ambiguous + 2 * (placed + 70 + 48))
}

test "a call of an outline costs a search and the calls for each position" {
  expect_cost("at a.a(:9)", 70 + 48 + (4 * 3 + 2 * (48 + 16)) + (4 * 3 + 48 + 16))
}

test "a search of up to 5,000 entries is free" {
  contents = "App -> a:\n1:1:void post() -> a\n" + "void undo() -> a\n".repeat(4999)
  expect_cost("at a.a(:1)", 70 + 48, contents)
  expect_cost("at a.a(:1)", 70 + 48 + 4 * 5001, contents + "void undo() -> a\n")
}

test "a name costs more for its quotes and backslashes, and if it has over 100 bytes" {
  (name, cost) = each<(Text, Size)>(
    ("A." + "x".repeat(98), 100),
    ("A." + "x".repeat(99), 101 + 25),
    ("A." + `"\x`.repeat(20), 62 + 40),
  )
  contents = "{name} -> a:\nvoid {name}() -> a\n"
  expect_cost("at a.a()", 70 + cost + 6 + 8, contents)
  expect_cost("a\n", 70 + 48 + cost, contents)
}

test "only the widest frame pays for its width, and only above a million" {
  contents = "App -> a:\n"
    + "1:1:void post():1 -> a\n".repeat(10_000)
    + "2:2:void post():1 -> a\n".repeat(12_000)
  report = each("at a.a(:1)\nat a.a(:2)", "at a.a(:2)\nat a.a(:1)")
  expect_cost(report, 2 * 70 + 22_000 * 48 + (12_000 * (100 + 8) - 1_000_000), contents)
}

const capture = "=== crash report ===\nFormat: logcat 1\n"
const header_cost = 2 * (70 + 48)

// This has 100 bytes.
fn prefix(process: Int, thread: Int) -> Text {
  "01-07 10:00:00.123 {process} {thread} E {"T".repeat(73)}: "
}

test "a prefix costs its size each time that it's printed" {
  expect_cost(
    "{capture}{prefix(1, 1)}at a.a(:1)\n",
    header_cost + 70 + (9 + 8 + 111) + (8 + 8 + 111),
  )
  expect_cost("{capture}{prefix(1, 1)}b: 7\n", header_cost + 70 + 105 + 38)
}

test "a line that isn't the app's costs only its size" {
  line = each("at a.a(:1)\n", "b: 7654321\n")
  expect_cost("{capture}{prefix(2, 1)}{line}", header_cost + 70 + 111)
  expect_cost("{capture}{line}", header_cost + 70 + 48)
}

test "a run of neighbors is paid for writer by writer" {
  placed = 70 + (9 + 8 + 111) + (8 + 8 + 111)
  narrowed_post = 8 + (16 + 8) + (16 + 5)
  ambiguous = 70 + (9 + 8 + 8 + 7) + 4 * (8 + 109 + 16) + narrowed_post + 8 + 7
  lines =
    "{prefix(1, 1)}at a.a(:1)\n{prefix(1, 2)}at a.a(:1)\n".repeat(2) + "{prefix(1, 1)}at a.a()\n"
  expect_cost(capture + lines, header_cost + 4 * placed + ambiguous + 2 * narrowed_post)
}

test "in a hang, a run of neighbors goes past lock lines, which cost their size" {
  hang = "=== crash report ===\nFormat: hang 1\nat a.a()\n----- pid 1 at noon\n"
  narrowed_post = 8 + (16 + 8) + (16 + 5)
  apart = 5 * (70 + 48) + (70 + 2 * 48) + (70 + 4 * (48 + 16) + narrowed_post + 8 + 7)
  expect_cost("{hang}at a.a(:1)\n  - locked\nat a.a()", apart + narrowed_post)
  expect_cost("{hang}at a.a(:1)\n  native\nat a.a()", apart)
  expect_cost("{hang}at b.run(Native method)", 4 * (70 + 48) + 70 + 42 + 13 + 23)
}
