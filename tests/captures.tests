// Logcat captures, in which several writers and processes take turns.

import ./helpers/bank {
  bank, call_of_outline, cause, either, maybe_cancel, maybe_confirm, npe, only_cancel, only_confirm,
  outline, plain_key, post, restored_post, restored_undo, undo,
}
import ./helpers/host { begin, run }
import ./helpers/uploads { body_of, capture, plain, upload }

const a = "01-07 10:00:00.123  4242  4242 E AndroidRuntime: "
const b = "01-07 10:00:00.123  4242  4260 E AndroidRuntime: "
const c = "01-07 10:00:00.123  4242  4242 W Bank    : "
const x = "01-07 10:00:00.123   424   424 E AndroidRuntime: "
const fatal = "FATAL EXCEPTION: main"

test "a logged crash has the key and the exception of a plain one" {
  above: List<Text> = [a + fatal, a + "Process: com.bank, PID: 4242", a + npe]
  report = capture(above + [a + post])
  expect report.key == plain_key and report.exception == npe
  expect body_of(report) == above + [a + restored_post]
}

test "every line that a frame becomes has its prefix" {
  report =
    capture([a + fatal, a + "e.f: short", a + "\tat a.a(SourceFile:7)", a + cause, a + either])
  expect report.exception == "com.bank.NoFundsException"
  expect report.key == "5713899140a032b484dbfb476003a9b1"
  expect body_of(report) == [
    a + fatal,
    a + "e.f: short",
    a + "\tat com.bank.Money.check(Money.java:8)",
    a + "\tat com.bank.Ledger.post(Ledger.java:43)",
    a + cause,
    a + maybe_confirm,
    a + maybe_cancel,
  ]
}

test "each writer is read by itself, whatever a line's time, level and padding" {
  same = each(
    a,
    "01-07 10:00:01.456  4242  4242 W AndroidRuntime: ",
    "01-07 10:00:00.123 4242 4242 E AndroidRuntime  : ",
  )
  below: List<Text> = [b + "FATAL EXCEPTION: io", b + "Caused by: e.f"]
  report = capture(
    [
      a + "java.io.IOException",
      a + undo,
      a + fatal,
      a + npe,
      same + post,
      b + undo,
      c + either,
      a + either,
      b + either,
    ] + below
  )
  expect body_of(report)
    == [
      a + "java.io.IOException",
      a + restored_undo,
      a + fatal,
      a + npe,
      same + restored_post,
      b + restored_undo,
      c + maybe_confirm,
      c + maybe_cancel,
      a + only_confirm,
      b + only_cancel,
    ] + below
  expect report.key == "c41b1d77a1cf136b8b8fde216f2740e3"
  expect report.key == plain([npe, post, either]).key
}

test "an outline narrows its own writer's next frame, and no other's" {
  expect body_of(capture([a + outline, b + call_of_outline, a + call_of_outline]))[1..] == [
    b + "\t[1 of 2] at App.pay(App.java:10)",
    b + "\t[2 of 2] at App.pay(App.java:11)",
    a + "\tat App.pay(App.java:11)",
  ]
}

test "lines that aren't the app's stay as they are, and don't count" {
  above: List<Text> = [
    x + fatal,
    x + "e.f: no",
    x + undo,
    a + fatal,
    a + npe,
    "--------- beginning of crash",
    undo,
  ]
  report = capture(above + [a + post])
  expect report.key == plain_key
  expect body_of(report) == above + [a + restored_post]
}

test "a capture with no crash of the app's is restored, but has no key" {
  above: List<Text> = [x + fatal, x + npe, x + post, a + each(npe, " {fatal}", "FATAL EXCEPTION")]
  report = capture(above + [a + post])
  expect report.status == :restored and report.key is none and report.exception is none
  expect body_of(report) == above + [a + restored_post]
}

test "the process number is compared as written" {
  report = upload("Format: logcat {each("04242", "424", "42420")}\nBuild: 1", [a + fatal, a + post])
  expect report.text == report.original and report.key is none
}

test "a format's line may end in white space" {
  header = "Format: logcat 4242{each(" ", "\t \r")}\nBuild: 1"
  expect upload(header, [a + fatal, a + npe, a + post]).key == plain_key
}

test "a format's line in any other form or place is ordinary text" {
  header = each(
    "Format: logcat\nBuild: 1",
    "Build: 1\nFormat: logcat 4242",
    "\nFormat: logcat 4242\nBuild: 1",
    " Format: logcat 4242\nBuild: 1",
    "Format: logcat  4242\nBuild: 1",
    "Format: logcat +4242\nBuild: 1",
    "Format: logcat 4242 main\nBuild: 1",
  )
  report = upload(header, [a + fatal, a + npe, a + post])
  expect report.text == report.original and report.key == "7c2c39af366c2ec1dcc7071950627715"
}

expect upload("Format: json 2\nBuild: 1", [npe, post]).key == plain_key

test "a frame keeps a prefix that isn't UTF-8, and its line ending" {
  prefix = concat(["01-07 10:00:00.123 1 1 E ", [0xff], ": "])
  (between, ending) = each(("\r\n", "\r\n"), ("\n", ""))
  header = "{begin}Format: logcat 1\nBuild: 1\n"
  expect run(concat([header, prefix, either, ending]), _ => bank).report(0).text
    == concat([header, prefix, maybe_confirm, between, prefix, maybe_cancel, ending])
}
