// Both builds use the same short names, for different code.
const first_table = "Ledger -> a:\n  1:1:void post():10:10 -> a\n"
const second_table = "Login -> a:\n  1:1:void check():20:20 -> a\n"

fn report_with(body: Str) -> Text { "=== crash report ===\n{body}\n=== end of report ===\n" }

fn crash_in(build: Str) -> Text { report_with("Build: {build}\nat a.a(:1)") }

fn restorer_with(stream: Str, max_mappings: MappingCount = 2) -> Restorer {
  var restorer = Restorer.new(max_mappings)
  restorer.push(stream)
  restorer
}

fn Restorer.next_report(edit self) -> Report {
  :report(report) = @next() else panic("no report is ready")
  report
}

fn Restorer.next_frame(edit self) -> Text { @next_report().text.utf8_lossy().lines()[2] }

test "each report is restored with its own build's mapping, which is loaded once" {
  var restorer = restorer_with(crash_in("1") + crash_in("2") + crash_in("1"))
  expect restorer.next() == :needs_mapping("1")
  restorer.supply("1", first_table)
  expect restorer.next_frame() == "at Ledger.post(Ledger.java:10)"
  expect restorer.next() == :needs_mapping("2")
  restorer.supply("2", second_table)
  expect restorer.next_frame() == "at Login.check(Login.java:20)"
  expect restorer.next_frame() == "at Ledger.post(Ledger.java:10)"
  expect restorer.next() == :needs_input
}

test "nothing overtakes a report that waits" {
  var restorer = restorer_with("before\n" + crash_in("1") + "after\n")
  expect restorer.next() == :text(copy "before\n".bytes)
  expect restorer.next() == :needs_mapping("1")
  restorer.push("during")
  restorer.finish()
  expect restorer.next() == :needs_mapping("1")

  restorer.supply("1", first_table)
  expect restorer.next_report().original == crash_in("1").bytes
  expect restorer.next() == :text(copy "after\n".bytes)
  expect restorer.next() == :text(copy "during".bytes)
  expect restorer.next() == :needs_input
}

test "a report doesn't inherit a build, or choose between two" {
  (body, status) =
    each(("at a.a(:1)", Status.build_missing), ("Build: 1\nat a.a(:1)\nBuild: 2", :builds_conflict))
  var restorer = restorer_with(crash_in("1") + report_with(body) + "at a.a(:1)\n")
  restorer.supply("1", first_table)
  _ = restorer.next_report()

  report = restorer.next_report()
  expect report.status == status and report.build is none
  expect report.text == report_with(body).bytes
  expect restorer.next() == :text(copy "at a.a(:1)\n".bytes)
}

test "a wrong answer leaves the stream paused" {
  var restorer = restorer_with(crash_in("1"))
  expect restorer.supply("2", second_table) fails NotAsked {}
  expect restorer.skip("2") fails NotAsked {}
  expect restorer.supply("1", "<html>") fails InvalidMapping.bad_line(1)
  expect restorer.next() == :needs_mapping("1")

  restorer.supply("1", first_table)
  expect restorer.supply("1", second_table) fails NotAsked {}
  expect restorer.next_frame() == "at Ledger.post(Ledger.java:10)"
}

test "a skip lets one report through, and the next asks again" {
  var restorer = restorer_with(crash_in("1") + crash_in("1"))
  restorer.skip("1")
  report = restorer.next_report()
  expect report.status == :mapping_skipped and report.build == "1"
  expect report.text == crash_in("1").bytes
  expect restorer.next() == :needs_mapping("1")
}

test "the mapping that has gone unused the longest is dropped" {
  var restorer = Restorer.new(2), asked = List<Text>()
  for build in ["1", "2", "1", "3", "1", "2"] {
    restorer.push(crash_in(build))
    if restorer.next() is :needs_mapping(wanted) {
      asked.push(wanted)
      restorer.supply(wanted, first_table)
      _ = restorer.next_report()
    }
  }

  expect asked == ["1", "2", "3", "2"]
}

test "a report that's too large comes out unchanged, and its mapping stays loaded" {
  costly = report_with("Build: 1\njava.lang.Error\n{" ".repeat(600_000)}at a.b()")
  var restorer = restorer_with(costly + crash_in("1"))
  restorer.supply("1", first_table + List.filled_by(2000, n => "void m{n}() -> b\n").join(""))
  expect restorer.next_report()
    == Report { status: :too_large, build: "1", original: costly.bytes, text: costly.bytes }
  expect restorer.next_frame() == "at Ledger.post(Ledger.java:10)"
}
