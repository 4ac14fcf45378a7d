// Sums a crash up in a key that similar crashes share, whichever build they come from.

part grouping_spec

import codec
import json { Json }
import sha256

import ./frame { Frame }
import ./mapping { Mapping }
import ./resolve { Call, Reading, ResolvedLine }
import ./stacks { Stack, crash_of, meanings_of, sections_of }
import ./text { is_number }
import ./trace_line { is_class }

// Calls further down than this say how the user got there, more than what went wrong.
const calls_in_key = 5

// These mark the methods that the compiler adds, whose names change from build to build.
const synthetic_marks: List<Text> = [
  "$$ExternalSynthetic", "$$InternalSynthetic", "$$Lambda$", "$r8$lambda$", "-$$Nest$",
]

pub data Summary { key: Text, exception: Text? }

// The exception that was thrown, or one that caused it. Keys are made from this type's JSON, so a
// change to it regroups every stored crash.
data Thrown is Json { exception: Text?, calls: List<Text> }

// Its JSON is an object and a crash's is a list, so the two never share a key.
data Hang is Json { main_thread: List<Text> }

pub fn summarize(lines: [ResolvedLine], mapping: Mapping) -> Summary {
  claim result.key.size == 32
  claim if result.exception is some(name) { is_class(name, mapping) }
  claim any chain: List<Thrown> {
    describes(chain, crash_of(meanings_of(lines, mapping)).stacks())
      and result.key == codec.hex(sha256.sha256(json.encode(chain))[..16])
      and result.exception == chain[0].exception
  }

  chain = sections_of(lines, mapping).map(section => {
    Thrown { exception: section.exception, calls: top_calls(section.frames) }
  })

  Summary { key: key_from(json.encode(chain)), exception: chain[0].exception }
}

// The main thread's frames are one stack, whatever stands between them.
pub fn summarize_hang(main_thread: [ResolvedLine]) -> Summary {
  claim result.key.size == 32 and result.exception is none
  claim any hang: Hang {
    hang.main_thread == top_five(main_thread.map(line => calls_on(line)))
      and result.key == codec.hex(sha256.sha256(json.encode(hang))[..16])
  }

  var stack = List<read ResolvedLine>()
  for line in main_thread { stack.push(line) }
  Summary { key: key_from(json.encode(Hang { main_thread: top_calls(stack) })), exception: none }
}

fn key_from(encoded: Str) -> Text { codec.hex(sha256.sha256(encoded)[..16]) }

// The platform's frames vary with its version, so they count only in a stack with none of the
// app's.
fn top_calls(frames: [read ResolvedLine]) -> List<Text> {
  spec all = frames.map(line => calls_on(line))

  claim result == top_five(all)

  var calls = List<Text>()
  for done, line in frames {
    invariant calls == mapped_in(all[..done])

    if calls.size >= calls_in_key { break }
    calls.append(call_names(line.readings))
  }

  if calls.is_empty() {
    for done, line in frames {
      invariant calls == unmapped_in(all[..done])

      if calls.size >= calls_in_key { break }
      if line.readings.is_empty() and line.frame is some(frame) and not is_compilers_frame(frame) {
        calls.push("{frame.class}.{frame.method}")
      }
    }
  }

  calls.truncate(calls_in_key)
  calls
}

// An inlined call counts like any other. An ambiguous frame counts once, for all its readings.
fn call_names(readings: [Reading]) -> List<Text> {
  claim result == counted(readings)

  choices = choices_in(readings)
  match choices {
    [] => []
    [names] => names
    else => [choices.map(names => names.join(" ")).join("|")]
  }
}

fn choices_in(readings: [Reading]) -> List<List<Text>> {
  claim result.strictly_sorted((a, b) => a < b)
  claim every reading in readings { result.has(written(reading)) }
  claim every names in result {
    any reading in readings { names == written(reading) }
  }

  var choices = readings.map(reading => written_names(reading))
  choices.sort()
  prove choices.sorted((a, b) => a < b)
  choices.dedup()
  prove every j in 0..choices.size {
    every i in 0..j { choices[i] < choices[j] }
  }

  choices
}

fn written_names(reading: Reading) -> List<Text> {
  claim result == written(reading)

  reading.filter_map(call => if is_added_by_compiler(call) { none } else { copy call.name })
}

fn is_added_by_compiler(call: Call) -> Bool { call.is_synthesized or is_compilers_name(call.name) }

// A JVM writes a lambda as "x.Y$$Lambda$1/0x80.run", so its mark may be in the frame's prefix.
fn is_compilers_frame(frame: Frame) -> Bool {
  is_compilers_name("{frame.module_prefix}{frame.class}.{frame.method}")
}

fn is_compilers_name(name: Str) -> Bool {
  synthetic_marks.any(mark => name.contains(mark))
    or name.cut_last('.').1 is some(method) and is_accessor(method)
}

// javac numbers the methods by which a nested class reaches private members, as in "access$000".
fn is_accessor(method: Str) -> Bool {
  method.strip_prefix("access$") is some(number) and is_number(number)
}
