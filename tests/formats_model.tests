// Compares drawn captures and hangs with plain reports of the lines that count. Which lines those
// are is worked out here, from what was drawn.

import codec
import sha256

import ./helpers/bank { call_of_outline, either, fatal, npe, outline, post, undo }
import ./helpers/uploads { body_of, capture, hang, plain }

const inlined = "\tat a.a(SourceFile:7)"
const unmapped = "\tat java.lang.Object.wait(Native method)"
const frames: List<Text> = [post, undo, either, either, inlined, unmapped, outline, call_of_outline]
const lock = "\t- locked <0x0a> (a a)"
const texts: List<Text> = [fatal, fatal, npe, "e.f: no", "Caused by: e.f", "Thread 2:", lock, ""]

type Pick = Int where 0 <= it <= 7
type Said = frame(Pick) | text(Pick)

// Each frame gets an indent of its own, by which its restored lines are found again.
fn written(said: Said, at: Size) -> Text {
  match said {
    :frame(pick) => " ".repeat(at) + frames[pick]
    :text(pick) => texts[pick]
  }
}

fn frame_at(at: Size, restored: [Text]) -> List<Text> {
  indent = " ".repeat(at) + "\t"
  restored.filter(line => line.starts_with("{indent}at ") or line.starts_with("{indent}["))
}

table Source   | process: Int | thread: Int | tag: Str {
  main         | 4242         | 4242        | "AndroidRuntime"
  other_thread | 4242         | 4260        | "AndroidRuntime"
  other_tag    | 4242         | 4242        | "Bank    "
  other_app    | 424          | 4242        | "AndroidRuntime"
}

fn prefix_of(source: Source, at: Size) -> Text {
  "01-07 10:00:00.{at.zero_pad(3)} {source.process} {source.thread} E {source.tag}: "
}

test "each writer reads as it would if it were uploaded plain" (drawn: [(Source, Said); 32]) {
  var lines = List<Text>(), by_source = Map<Source, List<Text>>()
  for at, (source, said) in drawn {
    lines.push(prefix_of(source, at) + written(said, at))
    by_source.get_or_insert(source, []).push(written(said, at))
  }

  restored = Map.of(by_source.keys(), source => (source, body_of(plain(by_source[source]))))
  var expected = List<Text>(), crash = List<Text>(), crashed: Source? = none
  for at, (source, said) in drawn {
    if source != :other_app and said is :frame(_) {
      expected.append(frame_at(at, restored[source]).map(line => prefix_of(source, at) + line))
    } else {
      expected.push(lines[at])
    }

    if crashed is none and source != :other_app and written(said, at) == fatal { crashed = source }
    if crashed == source { crash.push(written(said, at)) }
  }

  report = capture(lines)
  expect body_of(report) == expected
  expect report.key == if crash.is_empty() { none } else { plain(crash).key }
  expect report.exception == plain(crash).exception
}

type Mark = dump | other_dump | dump_end | main | io | lock
type Traced = said(Said) | mark(Mark)

table text_of(mark: Mark) -> Str {
  :dump       => "----- pid 4242 at 2027-01-07 10:00:00 -----"
  :other_dump => "----- pid 42420 at 2027-01-07 10:00:00 -----"
  :dump_end   => "----- end 4242 -----"
  :main       => `"main" prio=5`
  :io         => `"io" prio=5`
  :lock       => lock
}

// Whether the nearest line of dashes, here or above, starts a dump of the app's.
fn is_the_apps(lines: [Text], at: Size) -> Bool {
  lines[..at + 1].last_where(line => line.starts_with("-----")) == text_of(:dump)
}

fn is_in_main(lines: [Text], at: Size) -> Bool {
  for start in 0..at {
    if lines[start] == text_of(:main) and is_the_apps(lines, start) {
      return lines[start + 1..at].all(line => line.get(0) is not (none | some('"' | '-')))
    }
  }

  false
}

// Takes what one frame became. No reading of an ambiguous frame here has an inlined call.
fn calls_in(lines: [Text]) -> List<Text> {
  names = lines.map(line => copy (line.cut_text("at ").1 else panic("not a call")).cut('(').0)
  if lines[0].has('[') { [Set.of(names).keys().sorted().join("|")] } else { names }
}

fn key_of(calls: [Text]) -> Text {
  mapped = calls.filter(name => not name.starts_with("java."))
  top = (if mapped.is_empty() { calls } else { mapped }).first_items(5).map(name => "\"{name}\"")
  codec.hex(sha256.sha256("\{\"main_thread\":[{top.join(",")}]}")[..16])
}

test "a hang reads as a plain report of its dumps, without locks" (
  drawn: [Traced; 24],
  lead: Pick,
) {
  // Few draws would reach a main thread's frames unless most began with one.
  opening: List<Traced> = [:mark(:dump), :mark(:main), :said(:frame(lead)), :mark(:lock)]
  traced = opening.first_items(lead) + drawn[..]
  lines = List.filled_by(traced.size, at => match traced[at] {
    :said(said) => written(said, at)
    :mark(mark) => copy text_of(mark)
  })

  var own = List<Text>()
  for at, line in lines {
    if line != lock {
      own.push(if is_the_apps(lines, at) { line } else { "" })
    }
  }

  restored = body_of(plain(own))
  var expected = List<Text>(), calls = List<Text>(), has_main = false
  for at, line in lines {
    if is_the_apps(lines, at) and traced[at] is :said(:frame(_)) {
      expected.append(frame_at(at, restored))
      if is_in_main(lines, at) { calls.append(calls_in(frame_at(at, restored))) }
    } else {
      expected.push(line)
      if is_the_apps(lines, at) and line == text_of(:main) { has_main = true }
    }
  }

  report = hang(lines)
  expect body_of(report) == expected and report.exception is none
  expect report.key == if has_main { some(key_of(calls)) } else { none }
}
