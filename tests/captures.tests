// Logcat captures, in which several writers and processes take turns.

import ./helpers/bank {
  bank, call_of_outline, cause, either, empty_stack_key, fatal, from_main, from_other_app,
  from_other_tag, from_other_thread, maybe_cancel, maybe_confirm, npe, only_cancel, only_confirm,
  outline, plain_key, post, restored_post, restored_undo, undo,
}
import ./helpers/host { begin, end, run }
import ./helpers/uploads { body_of, capture, logged, plain, upload }

test "a logged crash has the key and the exception of a plain one" {
  above = logged([fatal, "Process: com.bank, PID: 4242", npe])
  report = capture(above + [from_main + post])
  expect report.key == plain_key and report.exception == npe
  expect body_of(report) == above + [from_main + restored_post]
}

test "every line that a frame becomes has its prefix" {
  report = capture(logged([fatal, "e.f: short", "\tat a.a(SourceFile:7)", cause, either]))
  expect report.exception == "com.bank.NoFundsException"
  expect report.key == "5713899140a032b484dbfb476003a9b1"
  expect body_of(report) == logged([
    fatal,
    "e.f: short",
    "\tat com.bank.Money.check(Money.java:8)",
    "\tat com.bank.Ledger.post(Ledger.java:43)",
    cause,
    maybe_confirm,
    maybe_cancel,
  ])
}

test "each writer is read by itself, whatever a line's time, level and padding" {
  same = each(
    from_main,
    "01-07 10:00:01.456  4242  4242 W AndroidRuntime: ",
    "01-07 10:00:00.123 4242 4242 E AndroidRuntime  : ",
  )
  below: List<Text> = [
    from_other_thread + "FATAL EXCEPTION: io",
    from_other_thread + "Caused by: e.f",
  ]
  report = capture(
    [
      from_main + "java.io.IOException",
      from_main + undo,
      from_main + fatal,
      from_main + npe,
      same + post,
      from_other_thread + undo,
      from_other_tag + either,
      from_main + either,
      from_other_thread + either,
    ] + below
  )
  expect body_of(report)
    == [
      from_main + "java.io.IOException",
      from_main + restored_undo,
      from_main + fatal,
      from_main + npe,
      same + restored_post,
      from_other_thread + restored_undo,
      from_other_tag + maybe_confirm,
      from_other_tag + maybe_cancel,
      from_main + only_confirm,
      from_other_thread + only_cancel,
    ] + below
  expect report.key == "c41b1d77a1cf136b8b8fde216f2740e3"
  expect report.key == plain([npe, post, either]).key
}

test "an outline narrows its own writer's next frame, and no other's" {
  report =
    capture([from_main + outline, from_other_thread + call_of_outline, from_main + call_of_outline])
  expect body_of(report)[1..] == [
    from_other_thread + "\t[1 of 2] at App.pay(App.java:10)",
    from_other_thread + "\t[2 of 2] at App.pay(App.java:11)",
    from_main + "\tat App.pay(App.java:11)",
  ]
}

test "lines that aren't the app's stay as they are, and don't count" {
  above: List<Text> = [
    from_other_app + fatal,
    from_other_app + "e.f: no",
    from_other_app + undo,
    from_main + fatal,
    from_main + npe,
    "--------- beginning of crash",
    undo,
  ]
  report = capture(above + [from_main + post])
  expect report.key == plain_key
  expect body_of(report) == above + [from_main + restored_post]
}

test "an end marker that another app logs ends the capture" {
  weather = "01-07 10:00:00.123   977   977 W Weather : "
  above =
    "{begin}Format: logcat 4242\nBuild: 1\n{from_main}{fatal}\n{from_main}{npe}\n{weather}{end}"
  below = "{from_main}{post}\n"
  outcome = run(above + below + end, _ => bank)

  report = outcome.report(0)
  expect report.status == :restored and report.text == above.bytes and report.key == empty_stack_key
  expect outcome.events[1..] == [:text(copy below.bytes), :text(copy end.bytes)]
}

test "the cause of a writer's second crash counts for the key of its first" {
  report = capture(logged([fatal, npe, post, "FATAL EXCEPTION: io", cause, undo]))
  expect report.key == "b4bc6b6fdb7371929f363dfac60b36ed"
  expect body_of(report)
    == logged([fatal, npe, restored_post, "FATAL EXCEPTION: io", cause, restored_undo])
}

test "a capture with no crash of the app's is restored, but has no key" {
  above: List<Text> = [
    from_other_app + fatal,
    from_other_app + npe,
    from_other_app + post,
    from_main + each(npe, " {fatal}", "FATAL EXCEPTION"),
  ]
  report = capture(above + [from_main + post])
  expect report.status == :restored and report.key is none and report.exception is none
  expect body_of(report) == above + [from_main + restored_post]
}

test "the process number is compared as written" {
  report = upload("Format: logcat {each("04242", "424", "42420")}\nBuild: 1", logged([fatal, post]))
  expect report.text == report.original and report.key is none
}

test "a format's line may end in white space" {
  header = "Format: logcat 4242{each(" ", "\t \r")}\nBuild: 1"
  expect upload(header, logged([fatal, npe, post])).key == plain_key
}

test "a format's line in any other form or place is ordinary text" {
  header = each(
    "Format: logcat\nBuild: 1",
    "Build: 1\nFormat: logcat 4242",
    "\nFormat: logcat 4242\nBuild: 1",
    " Format: logcat 4242\nBuild: 1",
    "Format: logcat  4242\nBuild: 1",
    "Format: logcat +4242\nBuild: 1",
    "Format: logcat 4242 main\nBuild: 1",
  )
  report = upload(header, logged([fatal, npe, post]))
  expect report.text == report.original and report.key == "7c2c39af366c2ec1dcc7071950627715"
}

expect upload("Format: json 2\nBuild: 1", [npe, post]).key == plain_key

test "a frame keeps a prefix that isn't UTF-8, and its line ending" {
  prefix = concat(["01-07 10:00:00.123 1 1 E ", [0xff], ": "])
  (between, ending) = each(("\r\n", "\r\n"), ("\n", ""))
  header = "{begin}Format: logcat 1\nBuild: 1\n"
  expect run(concat([header, prefix, either, ending]), _ => bank).report(0).text
    == concat([header, prefix, maybe_confirm, between, prefix, maybe_cancel, ending])
}
