// Uploads that break off, and the reports that follow them.

import ../retrace { Report }
import ./helpers/bank { ledger, npe, plain_key, restored_post }
import ./helpers/host { begin, end, run }

const post = "\tat a.a.a(SourceFile:2)\n"
const whole = "{begin}Build: 2\njava.lang.IllegalStateException: closed\n{post}{end}"

fn table_of(build: Str) -> Text? {
  match build {
    "1" => """
      com.bank.NoFundsException -> a.b:
      com.bank.Ledger -> a.a:
          1:3:void post(long):40:42 -> a
      """
    "2" => """
      com.bank.CardBlockedException -> a.b:
      com.bank.Card -> a.a:
          1:3:void charge():10:12 -> a
      """
    else => none
  }
}

fn alone(report: Str) -> Report { run(report, table_of).report(0) }

test "a whole report is restored when it's alone" {
  expect alone(whole) == Report {
    status: :restored,
    build: "2",
    original: whole.bytes,
    text: whole.replace(post, "\tat com.bank.Card.charge(Card.java:11)\n").bytes,
    key: "619b02ea9b738f252eb06d828752bd60",
    exception: "java.lang.IllegalStateException",
  }
}

test "a report that breaks off within a frame has the key of what arrived" {
  cut = "{begin}Build: 1\n{npe}\n\tat a.a(SourceFile:1)\n\tat a.b(Sour"
  report = run(cut, _ => ledger).report(0)
  expect report.status == :restored and report.key == plain_key
  expect report.text.utf8() == "{begin}Build: 1\n{npe}\n{restored_post}\n\tat a.b(Sour"
}

test "a cut-off exception stays in its own report" {
  cut = "{begin}Build: 1\na.b: 120.00 sh"
  outcome = run(cut + whole, table_of)
  expect outcome.report(1).exception == "java.lang.IllegalStateException"
  expect outcome.events[1..] == [:report(alone(whole))]

  first = outcome.report(0)
  expect first.status == :restored and first.text == cut.bytes
  expect first.exception == "com.bank.NoFundsException"
}

test "a cut-off cause stays in its own report" {
  cut = "{begin}Build: 1\njava.lang.Error\n{post}Caused by: a.b: 120"
  outcome = run(cut + whole, table_of)
  expect outcome.report(0).text.utf8()
    == cut.replace(post, "\tat com.bank.Ledger.post(Ledger.java:41)\n")
  expect outcome.events == [:report(alone(cut)), :report(alone(whole))]
}

test "outside text and an end marker aren't part of the report that begins on their line" {
  expect run("upload 7: {whole.trim_end()}{whole}", table_of).events
    == [:text(copy "upload 7: ".bytes), :report(alone(whole.trim_end())), :report(alone(whole))]
}

test "a build's name with no line break after it isn't trusted" {
  cut = "{begin}java.lang.Error\n{post}Build: 1"
  unchanged = Report { status: :build_missing, build: none, original: cut.bytes, text: cut.bytes }
  outcome = run(cut + whole + cut, table_of)
  expect outcome.asked == ["2"]
  expect outcome.events == [:report(unchanged), :report(alone(whole)), :report(unchanged)]
}

test "what's left of an exception's name isn't taken for another class" {
  // The first may have been "a.bc".
  cut = "{begin}Build: 1\n{each("a.b", "java.lang.IllegalSt")}"
  expect run(cut + each("", whole), table_of).report(0).exception is none
}

test "what's left of a cause's name doesn't group it with another class" {
  start = "{begin}Build: 1\njava.lang.Error\n{post}Caused by: "
  expect alone("{start}a.b").key == alone(start).key
  expect alone("{start}a.b:").key == alone("{start}a.b\n").key
  expect alone("{start}a.b:").key != alone(start).key
}

test "a frame that was cut off doesn't take the line number of one that lands on its line" {
  torn = "{begin}Build: 1\n{post[..each(2..post.size)]}\tat a.b.c(SourceFile:3)\n{end}"
  expect alone(torn).text.utf8() == torn
}

type BuildNumber = Int where 1 <= it <= 3
type CutSize = Int where 0 <= it <= 24
type Line = begins | ends | build(BuildNumber) | exception | cause | frame | other(List<u8>)
type Ending = line_break | cr_lf | spaces | nothing | cut_after(CutSize)

fn stream_of(lines: [(Line, Ending)]) -> List<u8> {
  lines.flat_map(((line, ending)) => {
    bytes = match line {
      :begins => concat([begin.trim_end()])
      :ends => concat([end.trim_end()])
      :build(build) => concat(["Build: {build}"])
      :exception => concat(["a.b: 120.00 short"])
      :cause => concat(["Caused by: a.b: 120 €"])
      :frame => concat([post.trim_end()])
      :other(other) => other
    }

    match ending {
      :line_break => concat([bytes, "\n"])
      :cr_lf => concat([bytes, "\r\n"])
      :spaces => concat([bytes, " \r"])
      :nothing => bytes
      :cut_after(size) => copy bytes.first_items(size)
    }
  })
}

// Each of the two has to come out as it does in a stream of its own.
fn expect_kept_apart(earlier: [u8], later: [u8]) {
  expect run(concat([earlier, later]), table_of).events
    == run(earlier, table_of).events + run(later, table_of).events
}

test "nothing crosses a begin marker" (earlier: List<(Line, Ending)>, later: List<(Line, Ending)>) {
  expect_kept_apart(stream_of(earlier), whole)
  expect_kept_apart(stream_of(earlier), concat([begin, stream_of(later)]))
}

test "an upload may break off at any byte" {
  upload = "upload 7: {begin}Build: 1\na.b: 120 €\n{post}Caused by: a.b\n{post}{end}".replace(
    "\n",
    each("\n", "\r\n"),
  )
  for size in 0..=upload.size { expect_kept_apart(upload.bytes[..size], whole) }
}

test "no cut gives a report another build" (number: u32, is_build_last: Bool) {
  stack = "java.lang.Error\n{post}"
  header = "Build: 1{number}\r\n"
  upload = begin + (if is_build_last { stack + header } else { header + stack }) + end
  for size in 0..=upload.size {
    cut = upload[..size]
    own: List<Text> = if cut.contains(header) { ["1{number}"] } else { [] }
    expect run(cut, table_of).asked == own
    expect run(cut + whole, table_of).asked == own + ["2"]
  }
}
