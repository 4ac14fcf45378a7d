// Uploads that break off, and the reports that follow them.

import ../retrace { Report }
import ./host { begin, end, run }

const post = "\tat a.a.a(SourceFile:2)\n"
const whole = "{begin}Build: 2\njava.lang.IllegalStateException: closed\n{post}{end}"

fn table_of(build: Str) -> Text? {
  match build {
    "1" => """
      com.bank.NoFundsException -> a.b:
      com.bank.Ledger -> a.a:
          1:3:void post(long):40:42 -> a
      """
    "2" => """
      com.bank.CardBlockedException -> a.b:
      com.bank.Card -> a.a:
          1:3:void charge():10:12 -> a
      """
    else => none
  }
}

fn alone(report: Str) -> Report { run(report, table_of).report(0) }

test "a whole report is restored when it's alone" {
  expect alone(whole) == Report {
    status: :restored,
    build: "2",
    original: whole.bytes,
    text: whole.replace(post, "\tat com.bank.Card.charge(Card.java:11)\n").bytes,
    key: "619b02ea9b738f252eb06d828752bd60",
    exception: "java.lang.IllegalStateException",
  }
}

test "a cut-off exception stays in its own report" {
  cut = "{begin}Build: 1\na.b: 120.00 sh"
  outcome = run(cut + whole, table_of)
  expect outcome.report(1).exception == "java.lang.IllegalStateException"
  expect outcome.events[1..] == [:report(alone(whole))]

  first = outcome.report(0)
  expect first.status == :restored and first.text == cut.bytes
  expect first.exception == "com.bank.NoFundsException"
}

test "a cut-off cause stays in its own report" {
  cut = "{begin}Build: 1\njava.lang.Error\n{post}Caused by: a.b: 120"
  outcome = run(cut + whole, table_of)
  expect outcome.report(0).text.utf8()
    == cut.replace(post, "\tat com.bank.Ledger.post(Ledger.java:41)\n")
  expect outcome.events == [:report(alone(cut)), :report(alone(whole))]
}

test "outside text and an end marker aren't part of the report that begins on their line" {
  expect run("upload 7: {whole.trim_end()}{whole}", table_of).events
    == [:text(copy "upload 7: ".bytes), :report(alone(whole.trim_end())), :report(alone(whole))]
}
