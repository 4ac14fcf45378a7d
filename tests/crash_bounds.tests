// Which lines of a report give its exception, and which count for its key.

import ./helpers/bank { cause, empty_stack_key, npe, plain_key, post, restored_post, undo }
import ./helpers/uploads { plain }

const unrecognized = "\tat x.Y.z(:gms@20.18 (040700):1)"

expect plain([npe, post]).key == plain_key

test "a header that's an exception's short name isn't taken for the exception" {
  report = plain(["id: 7", npe, post])
  expect report.exception == npe
  expect report.key == plain_key
}

test "among names with no dot, the last that ends like an exception's is taken" {
  report = plain(each(["id: 7", "xy: over", post], ["xy: over", "a: 5", post]))
  expect report.exception == "com.bank.LimitException"
  expect report.key == plain(["xy: over", post]).key
}

test "if no name ends like an exception's, the last is taken" {
  expect plain(["java.lang.Throwable", "a: 5", post]).exception == "com.bank.Ledger"
}

test "a class that's named below the stack isn't taken" {
  expect plain(["xy", post, npe]).exception == "com.bank.LimitException"
}

test "crashes that differ below an unrecognized frame have different keys" {
  above = "{npe}\n\tat x.Y.w(Y.java:1)\n{unrecognized}"
  expect plain([above, post]).key == plain_key
  expect plain([above, undo]).key == plain([npe, undo]).key
  expect plain([above, post]).text.contains("{above}\n{restored_post}\n")
}

test "a report whose only frame isn't recognized has the key of an empty stack" {
  line = each(
    "\tat a.a(SourceFile:1) ~[app:1]",
    "\tat a.b(:com.google.android.gms@20.18 (040400):4)",
    "\tat a.b(:com.google.android.gms)",
  )
  report = plain([npe, line])
  expect report.status == :restored and report.text == report.original
  expect report.key == empty_stack_key
}

test "an exception with no stack doesn't take a later thread's, or a suppressed one's" {
  report = plain([npe, each("Thread 2:", "\tSuppressed: java.lang.Error"), post])
  expect report.key == plain([npe]).key
  expect report.text.contains("{restored_post}\n")
}

test "a later thread's cause doesn't count" {
  thread = each("Thread 2:\njava.lang.Error", `Exception in thread "io" java.lang.Error`)
  expect plain([npe, post, thread, undo, cause, undo]).key == plain_key
}

test "a cause below a suppressed exception counts" {
  expect plain([npe, post, "\tSuppressed: java.lang.Error: two", "lines", undo, cause, undo]).key
    == plain([npe, post, cause, undo]).key
}

test "a heading above the exception, or a message that starts like one, ends nothing" {
  above = each(
    "id: 7\nThread main:\n{npe}",
    "id: 7\nException in thread \"main\" {npe}",
    "{npe}: stuck\nThread 2 holds the lock\n",
    "{unrecognized}\nThread main:\n{npe}",
  )
  expect plain([above, post]).key == plain_key
}

test "a heading is unindented, and may have white space after its colon" {
  (line, is_heading) = each(
    ("Thread 2: \t\r", true),
    ("Thread :", true),
    (`Exception in thread "`, true),
    (" Thread 2:", false),
    ("Thread 2: waiting", false),
    ("Threads:", false),
    (` Exception in thread "io" java.lang.Error`, false),
  )
  expect plain([npe, post, line, cause]).key
    == if is_heading { plain_key } else { plain([npe, post, cause]).key }
}

test "a heading ends the crash even below a frame that doesn't count" {
  expect plain(["xy", "\tSuppressed: xy", post, "Thread 2:", cause]).key == plain(["xy"]).key
}

test "a message that only looks like a suppressed exception doesn't end the stack" {
  expect plain([npe, each("Suppressed: xy", "\tSuppressed:xy"), post]).key == plain_key
}

test "a class in a suppressed exception's message isn't the exception" {
  expect plain(["xy", "  Suppressed: id: two", npe, post]).key == plain(["xy"]).key
}
