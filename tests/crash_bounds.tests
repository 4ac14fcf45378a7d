// Which lines of a report give its exception, and which count for its key.

import ../retrace { Report }
import ./host { begin, end, run }

const contents = """
  com.bank.NoFundsException -> id:
  com.bank.LimitException -> xy:
  com.bank.Ledger -> a:
      1:3:void post():40:42 -> a
      4:6:void undo():50:52 -> b
  """

const npe = "java.lang.NullPointerException"
const post = "\tat a.a(SourceFile:1)"
const undo = "\tat a.b(SourceFile:4)"
const unrecognized = "\tat x.Y.z(:gms@20.18 (040700):1)"
const cause = "Caused by: java.io.IOException"
const plain_key = "0eca3ba6c67fd9831baf372a444f65fd"

fn crash(lines: [Str]) -> Report {
  run("{begin}Build: 1\n{lines.join("\n")}\n{end}", _ => contents).report(0)
}

expect crash([npe, post]).key == plain_key

test "a header that's an exception's short name isn't taken for the exception" {
  report = crash(["id: 7", npe, post])
  expect report.exception == npe
  expect report.key == plain_key
}

test "among names with no dot, the last that ends like an exception's is taken" {
  report = crash(each(["id: 7", "xy: over", post], ["xy: over", "a: 5", post]))
  expect report.exception == "com.bank.LimitException"
  expect report.key == crash(["xy: over", post]).key
}

test "if no name ends like an exception's, the last is taken" {
  expect crash(["java.lang.Throwable", "a: 5", post]).exception == "com.bank.Ledger"
}

test "a class that's named below the stack isn't taken" {
  expect crash(["xy", post, npe]).exception == "com.bank.LimitException"
}

test "crashes that differ below an unrecognized frame have different keys" {
  above = "{npe}\n\tat x.Y.w(Y.java:1)\n{unrecognized}"
  expect crash([above, post]).key == plain_key
  expect crash([above, undo]).key == crash([npe, undo]).key
  expect crash([above, post]).text.contains("{above}\n\tat com.bank.Ledger.post(Ledger.java:40)\n")
}

test "an exception with no stack doesn't take a later thread's, or a suppressed one's" {
  report = crash([npe, each("Thread 2:", "\tSuppressed: java.lang.Error"), post])
  expect report.key == crash([npe]).key
  expect report.text.contains("\tat com.bank.Ledger.post(Ledger.java:40)\n")
}

test "a later thread's cause doesn't count" {
  thread = each("Thread 2:\njava.lang.Error", `Exception in thread "io" java.lang.Error`)
  expect crash([npe, post, thread, undo, cause, undo]).key == plain_key
}

test "a cause below a suppressed exception counts" {
  expect crash([npe, post, "\tSuppressed: java.lang.Error: two", "lines", undo, cause, undo]).key
    == crash([npe, post, cause, undo]).key
}

test "a heading above the exception, or a message that starts like one, ends nothing" {
  above = each(
    "id: 7\nThread main:\n{npe}",
    "id: 7\nException in thread \"main\" {npe}",
    "{npe}: stuck\nThread 2 holds the lock\n",
    "{unrecognized}\nThread main:\n{npe}",
  )
  expect crash([above, post]).key == plain_key
}

test "a heading is unindented, and may have white space after its colon" {
  (line, is_heading) = each(
    ("Thread 2: \t\r", true),
    ("Thread :", true),
    (`Exception in thread "`, true),
    (" Thread 2:", false),
    ("Thread 2: waiting", false),
    ("Threads:", false),
    (` Exception in thread "io" java.lang.Error`, false),
  )
  expect crash([npe, post, line, cause]).key
    == if is_heading { plain_key } else { crash([npe, post, cause]).key }
}

test "a heading ends the crash even below a frame that doesn't count" {
  expect crash(["xy", "\tSuppressed: xy", post, "Thread 2:", cause]).key == crash(["xy"]).key
}

test "a message that only looks like a suppressed exception doesn't end the stack" {
  expect crash([npe, each("Suppressed: xy", "\tSuppressed:xy"), post]).key == plain_key
}

test "a class in a suppressed exception's message isn't the exception" {
  expect crash(["xy", "  Suppressed: id: two", npe, post]).key == crash(["xy"]).key
}
