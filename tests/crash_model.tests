// Draws a crash in the terms of the source, and prints it as a drawn build would. The key and the
// exception are worked out from the crash, and from which classes that build's report names.

import codec
import json
import sha256

import ./helpers/host { begin, end, run }

table Class | readable: Str           | is_mapped: Bool | is_named_as_exception: Bool {
  no_funds  | "bank.NoFundsException" | true            | true
  corrupt   | "bank.LedgerError"      | true            | true
  declined  | "bank.Declined"         | true            | false
  io        | "java.io.IOException"   | false           | true
  throwable | "java.lang.Throwable"   | false           | false
}

// The first three are the app's, `wrapper` is the compiler's, and the rest are the platform's.
type Method = post | undo | audit | wrapper | draw | layout

data Stack { class: Class, methods: List<Method>, is_elided: Bool } where methods.size <= 8

data Thrown { stack: Stack, has_message: Bool, suppressed: Stack? }

data Crash {
  // A header that has nothing but this class's name.
  mentioned: Class?,
  names_thread: Bool,
  first: Thrown,
  causes: List<Thrown>,
  later_thread: List<Method>,
} where causes.size <= 6 and later_thread.size <= 8

data Build {
  number: u8,
  first_line: u16,
  inlines: [Bool; 8],
  shares_names: Bool,
  is_cr_lf: Bool,
  has_package: Bool,
  // Every report has the header "id: 7". If this class is mapped, its short name is "id".
  called_id: Class?,
}

fn Method.is_mapped(self) -> Bool { self is not :draw | :layout }

fn Method.readable(self) -> Text {
  match self {
    :post | :undo | :audit => "bank.App.{@name}"
    :wrapper => "bank.App.$r8$lambda$"
    :draw | :layout => "android.View.{@name}"
  }
}

// Writes a report and its mapping together. Each frame gets an entry of its own.
type Printer { build: Build, report: Text = "", entries: Text = "", line: Int }

fn Printer.short_name(self, class: Class) -> Text {
  if not class.is_mapped { return class.readable }
  if @build.called_id == class { return "id" }
  (if @build.has_package { "p." } else { "" }) + "e{(Int(class) + @build.number) % 3}"
}

fn Printer.mapping(self) -> Text {
  classes = Class.all.filter(class => class.is_mapped)
  classes.map(class => "{class.readable} -> {@short_name(class)}:\n").join("")
    + "bank.App -> c{@build.number}:\n{@entries}"
}

fn Printer.add_frames(edit self, methods: [Method], indent: Str) {
  for at, method in methods {
    if not method.is_mapped() {
      @report.add("{indent}at {method.readable()}(View.java:{@line})\n")
      continue
    }

    name = method.readable() + if method == :wrapper { "{@build.number}" } else { "" }
    short_name = if @build.shares_names { "m" } else { "m{@line}" }
    @entries.add(" {@line}:{@line}:void {name}():{@line + at} -> {short_name}\n")
    is_inlined = @build.inlines[at] and methods.get(at + 1) is some(caller) and caller.is_mapped()
    if not is_inlined {
      @report.add("{indent}at c{@build.number}.{short_name}(SourceFile:{@line})\n")
      @line += 1
    }
  }
}

fn Printer.add_stack(edit self, heading: Str, stack: Stack, message: Str, indent: Str) {
  @report.add("{indent}{heading}{@short_name(stack.class)}{message}\n")
  @add_frames(stack.methods, "{indent}\t")
  if stack.is_elided { @report.add("{indent}\t... {@build.number} more\n") }
}

fn Printer.add_thrown(edit self, heading: Str, thrown: Thrown) {
  message = if thrown.has_message { ": java.lang.Error: code {@build.number}" } else { "" }
  @add_stack(heading, thrown.stack, message, indent: "")
  if thrown.suppressed is some(stack) {
    @add_stack("Suppressed: ", stack, message, indent: "\t")
    @add_stack("Caused by: ", stack, message, indent: "\t")
  }
}

fn printed(crash: Crash, build: Build) -> Printer {
  var printer = Printer { build, line: build.first_line }
  printer.report.add("{begin}Build: {build.number}\nDevice: Pixel\nos.name: Linux\nid: 7\n")
  if crash.mentioned is some(class) { printer.report.add("{printer.short_name(class)}\n") }
  printer.add_thrown(
    if crash.names_thread { `Exception in thread "io: 1" ` } else { "" },
    crash.first,
  )
  for cause in crash.causes { printer.add_thrown("Caused by: ", cause) }

  printer.report.add("\nThread 2:\n")
  printer.add_frames(crash.later_thread, "\t")
  printer.report.add(end)
  if build.is_cr_lf { printer.report = printer.report.replace("\n", "\r\n") }
  printer
}

fn classes_named(crash: Crash, build: Build) -> List<Class> {
  header = if build.called_id?.is_mapped == true { build.called_id } else { none }
  [header, crash.mentioned, crash.first.stack.class].filter_map(class => class)
}

fn where_search_stops(crash: Crash, printer: Printer) -> Class? {
  classes_named(crash, printer.build)
    .first_where(class => class.is_named_as_exception and printer.short_name(class).has('.'))
}

fn expected_exception(crash: Crash, printer: Printer) -> Text {
  likely = classes_named(crash, printer.build).filter(class => class.is_named_as_exception)
  (where_search_stops(crash, printer) else likely.last() else crash.first.stack.class).readable
}

// Without either of these, a heading may be that of the crash's own thread.
fn is_ended_by_heading(crash: Crash, printer: Printer) -> Bool {
  stacks =
    ([crash.first] + crash.causes).flat_map(thrown => [some(thrown.stack), thrown.suppressed])
  where_search_stops(crash, printer) is not none
    or stacks.any(stack => stack is some(own) and not own.methods.is_empty())
}

fn counted_methods(thrown: Thrown, is_cause: Bool, below: [Method]) -> List<Method> {
  is_shortened = is_cause and thrown.stack.is_elided
  is_open = thrown.stack.methods.is_empty() and not is_shortened and thrown.suppressed is none
  if is_open { below } else { thrown.stack.methods }
}

fn key_of(chain: [Text]) -> Text { codec.hex(sha256.sha256("[{chain.join(",")}]")[..16]) }

fn json_of(exception: Str, calls: List<Text>) -> Text {
  "\{\"exception\":\"{exception}\",\"calls\":{json.encode(calls)}}"
}

fn expected_key(crash: Crash, printer: Printer) -> Text {
  first_exception = expected_exception(crash, printer)

  // If the search stops at a header, even the crash's own heading comes too late.
  if crash.names_thread
      and crash.mentioned is not none
      and crash.mentioned == where_search_stops(crash, printer) {
    return key_of([json_of(first_exception, [])])
  }

  below: List<Method> = if is_ended_by_heading(crash, printer) { [] } else { crash.later_thread }
  var chain = List<Text>()
  for at, thrown in [crash.first] + crash.causes {
    exception = if at == 0 { first_exception } else { thrown.stack.class.readable }
    methods = counted_methods(thrown, at > 0, if at == crash.causes.size { below } else { [] })
    written = methods.filter(method => method is :post | :undo | :audit)
    counted = if written.is_empty() {
      methods.filter(method => method != :wrapper)
    } else {
      written
    }

    calls = counted.first_items(5).map(method => method.readable())
    chain.push(json_of(exception, calls))
  }

  key_of(chain)
}

test "a crash has the model's key and exception in any build" (crash: Crash, builds: [Build; 2]) {
  // Their numbers differ, so that each is read with its own mapping.
  first = printed(crash, Build { ..builds[0], number: builds[0].number & 0xfe })
  second = printed(crash, Build { ..builds[1], number: builds[1].number | 1 })
  outcome = run(first.report + second.report, build => {
    if build == "{first.build.number}" { first.mapping() } else { second.mapping() }
  })

  for at, printer in [first, second] {
    expect outcome.report(at).exception == expected_exception(crash, printer)
    expect outcome.report(at).key == expected_key(crash, printer)
  }
}

test "no header takes the place of a class that's named as an exception" (
  crash: Crash,
  build: Build,
) {
  printer = printed(Crash { ..crash, mentioned: none }, build)
  thrown = crash.first.stack.class
  if thrown.is_named_as_exception {
    expect run(printer.report, _ => printer.mapping()).report(0).exception == thrown.readable
  }
}

table Unrecognized | rest: Str {
  play_services    | "x.Y.z(:gms@20.18 (040700):1)"
  with_jar         | "x.Y.z(Y.java:1) ~[y.jar:1.0]"
  cut_off          | "x.Y.z(Y.ja"
  bare             | ""
}

test "unrecognized frames change no key or exception, wherever they stand" (
  crash: Crash,
  build: Build,
  added: List<(u8, Unrecognized)>,
) {
  printer = printed(crash, build)
  indent = each("", "\t", "  \t ")
  var lines = printer.report.split_inclusive('\n').map(line => copy line)
  for (place, frame) in added {
    lines.insert(1 + Int(place) % (lines.size - 1), "{indent}at {frame.rest}\n")
  }

  outcome = run(printer.report + lines.join(""), _ => printer.mapping())
  expect outcome.report(1).key == outcome.report(0).key
  expect outcome.report(1).exception == outcome.report(0).exception
}

test "nothing in a later thread changes a key or an exception" (
  crash: Crash,
  other: Crash,
  build: Build,
) {
  var printer = printed(crash, build)
  if not is_ended_by_heading(crash, printer) { return }

  heading = each("Thread 2:\n", `Exception in thread "io" `)
  printer.report = printer.report.cut_text("\nThread 2:").0 + "\n"
  printer.add_thrown(heading, other.first)
  for cause in other.causes { printer.add_thrown("Caused by: ", cause) }

  report = run(printer.report, _ => printer.mapping()).report(0)
  expect report.exception == expected_exception(crash, printer)
  expect report.key == expected_key(crash, printer)
}

test "no cut gives a report an exception that it didn't name" (crash: Crash, build: Build) {
  printer = printed(crash, build)
  named = classes_named(crash, build).map(class => class.readable)

  // The exception is within the first eight lines.
  for size in begin.size + 1..printer.report.lines()[..8].sum(line => line.size + 1) {
    report = run(printer.report.bytes[..size], _ => printer.mapping()).report(0)
    if report.exception is some(exception) { expect named.has(exception) }
  }
}
