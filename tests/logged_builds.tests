// Captures that take their build from a line that the app logged.

import ../retrace { Report, Status }
import ./helpers/bank {
  bank, cause, either, fatal, from_main, maybe_confirm, npe, only_confirm, plain_key, post,
  restored_post,
}
import ./helpers/host { begin, end, run }
import ./helpers/uploads { logged, report_text }

const second_mapping = """
  com.bank.Cards -> a:
      1:3:void freeze():10:12 -> a
  """

// Two more of the app's writers, which log at other times than the crash.
const from_startup = "01-07 09:58:12.004  4242  4242 I Bank    : "
const from_sync = "01-07 09:59:30.500  4242  4260 D Sync    : "

const crash = logged([fatal, npe, post]).join("\n")

fn table_of(build: Str) -> Text? {
  match build {
    "1" => bank
    "2" => second_mapping
    else => none
  }
}

fn capture_of(lines: [Text]) -> Text { report_text(["Format: logcat 4242", lines.join("\n")]) }

fn report_of(upload: Str) -> Report { run(upload, table_of).report(0) }

fn expect_no_build(upload: [u8], status: Status) {
  outcome = run(upload, table_of)
  expect outcome.asked.is_empty()
  expect outcome.events == [:report(Report { status, build: none, original: upload, text: upload })]
}

fn expect_first_build(upload: Str) {
  outcome = run(upload, table_of)
  expect outcome.asked == ["1"]
  expect outcome.report(0) == Report {
    status: :restored,
    build: "1",
    original: upload.bytes,
    text: upload.replace(post, restored_post).bytes,
    key: plain_key,
    exception: npe,
  }
}

test "the app may log its build above or below the crash" {
  expect_first_build(capture_of([from_startup + "Build: 1", crash]))
  expect_first_build(capture_of([crash, each(from_sync, from_main) + "Build: 1"]))
}

test "each capture in a stream waits for the build that it logged" {
  second = capture_of([from_startup + "Build: 2", crash])
  stream = capture_of([from_startup + "Build: 1", crash])
    + capture_of([crash, from_sync + "Build: 1"])
    + second
  outcome = run(stream, table_of)
  expect outcome.asked == ["1", "2"]
  expect outcome.report(2).key == "0f26ca4be0b49e04c485d31479c50434"
  expect outcome.report(2).text.utf8()
    == second.replace(post, "\tat com.bank.Cards.freeze(Cards.java:10)")

  skipped = run(stream, build => if build == "2" { none } else { table_of(build) })
  expect skipped.report(2)
    == Report { status: :mapping_skipped, build: "2", original: second.bytes, text: second.bytes }
}

test "a build that another writer logs within the crash parts no frames" {
  report = report_of(capture_of([crash, from_sync + "Build: 1", from_main + either]))
  expect report.text.ends_with("{from_sync}Build: 1\n{from_main}{only_confirm}\n{end}")
  expect report.key == "c41b1d77a1cf136b8b8fde216f2740e3"
}

test "a build that the crash's writer logs parts its frames, as any text does" {
  report = report_of(capture_of([crash, from_main + "Build: 1", from_main + either]))
  expect report.text.contains(from_main + maybe_confirm) and report.key == plain_key
}

test "lines that agree name one build" {
  upload = capture_of(["Build: 1", from_startup + "Build:1", from_sync + "Build:   1", crash])
  expect_first_build(upload.replace("\n", each("\n", "\r\n")))
}

test "lines that differ conflict, whether they were logged or not" {
  other = each("Build: 2", "Build:")
  expect_no_build(capture_of(["Build: 1", from_startup + other, crash]), :builds_conflict)
  expect_no_build(
    capture_of([from_startup + "Build: 1", crash, each(from_sync, from_main, "") + other]),
    :builds_conflict,
  )
}

test "a logged line needs Build: straight after its prefix, and then a name" {
  line = each(
    from_startup + "Build:",
    from_startup + "App Build: 1",
    from_startup + " Build: 1",
    from_startup + "App: Build: 1",
    "01-07 09:58:12.004  4242  4242 I Build: 1",
    "01-07 09:58:12  4242  4242 I Bank    : Build: 1",
  )
  expect_no_build(capture_of([crash, line]), :build_missing)
}

test "a logged name that isn't UTF-8 is missing" {
  expect_no_build(
    capture_of([from_startup + "Build: ?", crash]).bytes.replace("?", [0xff]),
    :build_missing,
  )
}

test "a logged build is ordinary text in a plain report or a hang" {
  expect_no_build(report_text([from_startup + "Build: 1", npe, post]), :build_missing)
  expect_no_build(
    report_text(["Format: hang 4242", from_startup + "Build: 1", npe, post]),
    :build_missing,
  )
  expect_first_build(report_text(["Build: 1", from_startup + "Build: 2", npe, post]))

  hang = report_text([
    "Format: hang 4242",
    "Build: 1",
    "----- pid 4242 at noon",
    from_startup + "Build: 2",
  ])
  expect report_of(hang).status == :restored and report_of(hang).build == "1"
}

test "another process's build is never the report's, and conflicts with none" {
  other = "01-07 09:58:12.004 {each("977", "424", "42420", "04242")}  4242 I Bank    : Build: 2"
  expect_no_build(capture_of([other, crash]), :build_missing)
  expect_first_build(capture_of([other, each(from_startup, "") + "Build: 1", crash]))
}

test "a logged name that may have been cut off picks no mapping" {
  cut = from_startup + each("Build:", "Build: 1", "Build: 1\r")
  expect_no_build(capture_of([crash]).replace(end, cut), :build_missing)
  expect_no_build(
    capture_of([each(from_startup, "") + "Build: 1", crash]).replace(end, cut),
    :builds_conflict,
  )
}

test "a capture that breaks off at any byte asks for no other build, and harms no other report" {
  upload = capture_of([crash, from_startup + "Build: 12"])
  next = capture_of([from_startup + "Build: 2", crash])
  cut = upload.first_bytes(each(0..upload.size))
  outcome = run(cut + next, table_of)
  expect outcome.asked.join(" ") == if cut.contains("Build: 12\n") { "12 2" } else { "2" }
  expect outcome.events.last() == :report(report_of(next))
}

// Only its process number tells this from the crash's writer.
const from_another_process = "01-07 10:00:00.123   424  4242 E AndroidRuntime: "

table Source   | prefix: Str          | is_the_apps: Bool {
  crashed      | from_main            | true
  other_tag    | from_startup         | true
  other_thread | from_sync            | true
  other_app    | from_another_process | false
  backend      | ""                   | false
}

table Said        | text: Str      | build: Str? {
  first_build     | "Build: 1"     | "1"
  padded_build    | "Build:\t1 \r" | "1"
  second_build    | "Build:2"      | "2"
  no_name         | "Build:"       | ""
  indented_build  | " Build: 2"    | none
  fatal           | fatal          | none
  exception       | npe            | none
  cause           | cause          | none
  frame           | post           | none
  ambiguous_frame | either         | none
}

test "a drawn report reads as if the backend had added its build" (
  above: [(Source, Said); 3],
  below: [(Source, Said); 5],
) {
  format = each("logcat", "hang", "unknown")
  var names = Set<Text>(), lines = List<Text>()
  for (source, said) in above[..] + below[..] {
    lines.push(source.prefix + said.text)
    is_heard = source == :backend or (source.is_the_apps and format == "logcat")
    if is_heard and said.build is some(name) { names.add(name) }
  }

  lines.insert(above.size, crash)
  upload = report_text(["Format: {format} 4242", lines.join("\n")])
  match names.keys() {
    [] | [""] => expect_no_build(upload, :build_missing)
    [name] => {
      header = "{begin}Format: {format} 4242\n"
      longer_header = "{header}Build: {name}\n"
      added = report_of(upload.replace(header, longer_header))
      expect added.status == :restored and added.build == name
      expect report_of(upload) == Report {
        ..added,
        original: upload.bytes,
        text: added.text.replace(longer_header, header),
      }
    }
    else => expect_no_build(upload, :builds_conflict)
  }
}
