// Restores readable names and inlined calls in a stream of crash reports.
//
// The host pushes bytes in and calls `next` for what's ready. The library reads no files: when it
// lacks a build's mapping, it waits for the host to supply it or skip it.

// A panic would cost the host its stream, so no input may cause one, or an endless loop.
must not panic
must terminate

import ./src/build { build_of }
import ./src/cost { costs_more_than, max_cost }
import ./src/mapping { InvalidMapping, Mapping }
import ./src/report { Restored, restore }
import ./src/split_spec { Split }
import ./src/splitter { Splitter }

pub type Event =
  // Everything that's complete has been handed out.
  | needs_input
  // The stream is paused until `supply` or `skip` is called for this build.
  | needs_mapping(Text)
  // One line from outside any report.
  | text(List<u8>)
  | report(Report)

pub type Status = restored | mapping_skipped | build_missing | builds_conflict | too_large

pub data Report {
  status: Status,
  // This is none if the report doesn't name exactly one build.
  build: Text?,
  original: List<u8>,
  // This equals the original unless the status is `restored`.
  text: List<u8>,
  // Similar crashes share a key. Only a restored report has one, since short names mean something
  // else in each build. A capture with no crash has none, and nor has a hang with no main thread.
  key: Text? = none,
  // The readable name of the exception, whose line in the text keeps the short one.
  exception: Text? = none,
}

// The stream isn't waiting for the mapping of that build.
pub data NotAsked {}

pub type MappingCount = Int where it >= 1

pub type Restorer {
  splitter: Splitter,
  // The one that was used most recently comes last.
  mappings: List<Mapping> = [],
  max_mappings: MappingCount,
  // The host has no mapping for the report that's first in line.
  is_skipping: Bool = false,
}
  claim @mappings.size <= @max_mappings
  // A skip can't be left over for a later report.
  claim if @is_skipping {
    @splitter.ready.first() is some(piece)
      and piece.is_report
      and build_of(piece.bytes) is :named(build)
      and every mapping in @mappings { mapping.build != build }
  }
  claim every method except [skip] { old @is_skipping or not @is_skipping }

// Keeps up to `max_mappings` mappings loaded, and drops the one that has gone unused the longest.
export fn Restorer.new(max_mappings: MappingCount) -> Restorer {
  claim result.splitter.split() == Split {}
    and result.mappings.is_empty()
    and not result.is_skipping

  Restorer { splitter: Splitter.new(), max_mappings }
}

// Adds the next bytes of the stream, which may be cut anywhere. It can be called during a pause.
export fn Restorer.push(edit self, chunk: [u8]) {
  claim @splitter.held() == (old @splitter).held() + chunk
  claim @splitter.split() == (old @splitter).split().pushed(chunk)
  claim identical(@mappings, old @mappings) and @is_skipping == old @is_skipping

  @splitter.push(chunk)
}

// Ends the stream. Whatever is pushed afterward is a new stream, which uses the same mappings.
export fn Restorer.finish(edit self) {
  claim @splitter.held() == (old @splitter).held()
  claim @splitter.split() == (old @splitter).split().finished()
  claim identical(@mappings, old @mappings) and @is_skipping == old @is_skipping

  @splitter.finish()
}

// Hands out what comes next in the stream, or says what the host has to provide first.
export fn Restorer.next(edit self) -> Event {
  // What's handed out is the front of what was held, and the rest stays held.
  claim (old @splitter).held() == input_of(result) + @splitter.held()
  claim (result is :needs_input) == (old @splitter).ready.is_empty()
  claim if result is :needs_mapping(_) {
    identical(self, old self)
  } else {
    @splitter.split() == (old @splitter).split().popped()
      and ((old @splitter).ready.is_empty() or input_of(result) == (old @splitter).ready[0].bytes)
  }

  claim every mapping in @mappings {
    any before in old @mappings { identical(mapping, before) }
  }

  // No report unloads a mapping.
  claim every before in old @mappings {
    any mapping in @mappings { identical(mapping, before) }
  }

  // It pauses just when a mapping is lacking, and never takes a report for text or text for one.
  claim (old self).awaited_build()
    == if result is :needs_mapping(build) { some(build) } else { none }
  claim (result is :text(_))
    == ((old @splitter).ready.first() is some(piece) and not piece.is_report)

  claim if result is :report(report) {
    if report.status == :restored {
      any mapping in old @mappings {
        build_of(report.original) == :named(mapping.build)
          and not costs_more_than(max_cost, report.original, mapping)
          and report.text == restore(report.original, mapping).text
          and report.key == restore(report.original, mapping).summary?.key
          and report.exception == restore(report.original, mapping).summary?.exception
      }
    } else {
      report.text == report.original and report.key is none and report.exception is none
    }
  }

  // A report that names its build goes out unrestored just if it was skipped or is too large.
  claim if result is :report(report) {
    match build_of(report.original) {
      :missing => report.status == :build_missing and report.build is none
      :conflicting => report.status == :builds_conflict and report.build is none
      :named(build) => report.build == build
        and (report.status == :mapping_skipped) == old @is_skipping
        and report.status is :restored | :mapping_skipped | :too_large
    }
  }

  // Being too large depends on nothing but the report and its own mapping.
  claim if result is :report(report) and report.status == :too_large {
    any mapping in old @mappings {
      build_of(report.original) == :named(mapping.build)
        and costs_more_than(max_cost, report.original, mapping)
    }
  }

  // A skip covers one report.
  claim not @is_skipping

  if @awaited_build() is some(build) { return :needs_mapping(build) }
  piece = @splitter.pop() else return :needs_input
  if not piece.is_report { return :text(piece.bytes) }

  @is_skipping = false
  :report(match build_of(piece.bytes) {
    :missing => unrestored(piece.bytes, :build_missing, none)
    :conflicting => unrestored(piece.bytes, :builds_conflict, none)
    :named(build) => if position_of(@mappings, build) is some(at) {
      mapping = @mappings.remove(at)
      report = restored_unless_too_large(piece.bytes, mapping)
      @mappings.push(mapping)
      report
    } else {
      unrestored(piece.bytes, :mapping_skipped, build)
    }
  })
}

// Ends a pause with the contents of that build's mapping.txt. If it fails, the pause goes on.
export fn Restorer.supply(edit self, build: Str, contents: [u8]) fails NotAsked | InvalidMapping {
  claim identical(@splitter, old @splitter)
  claim if fails { identical(self, old self) }
  claim if succeeds {
    (old self).awaited_build() == build and @awaited_build() is none
  }

  claim if (old self).awaited_build() == build and Mapping.parse(build, contents) returns _ {
    succeeds
  }

  // A table is only ever filed under the build that it was supplied for.
  claim every mapping in @mappings {
    (any before in old @mappings { identical(mapping, before) })
      or Mapping.parse(build, contents) returns parsed and identical(mapping, parsed)
  }

  if @awaited_build() != build { fail NotAsked {} }
  mapping = Mapping.parse(build, contents)
  if @mappings.size == @max_mappings { _ = @mappings.remove(0) }
  @mappings.push(mapping)
}

// Ends a pause by letting the waiting report through unchanged. The next report of that build asks
// again, since its mapping may have been uploaded by then.
export fn Restorer.skip(edit self, build: Str) fails NotAsked {
  claim identical(@splitter, old @splitter) and identical(@mappings, old @mappings)
  claim succeeds == ((old self).awaited_build() == build)
  claim if succeeds { @awaited_build() is none } else { identical(self, old self) }

  if @awaited_build() != build { fail NotAsked {} }
  @is_skipping = true
}

fn Restorer.awaited_build(self) -> Text? {
  claim every build: Text {
    (result == build)
      == (not @is_skipping
        and @splitter.ready.first() is some(piece)
        and piece.is_report
        and build_of(piece.bytes) == :named(build)
        and every mapping in @mappings { mapping.build != build })
  }

  piece = try @splitter.ready.first()
  if @is_skipping or not piece.is_report { return none }
  :named(build) = build_of(piece.bytes) else return none
  if position_of(@mappings, build) is none { build } else { none }
}

fn position_of(mappings: [Mapping], build: Str) -> Int? {
  mappings.find_where(mapping => mapping.build == build)
}

fn restored_unless_too_large(take original: List<u8>, mapping: Mapping) -> Report {
  proved require build_of(original) == :named(mapping.build)

  build = mapping.build
  if costs_more_than(max_cost, original, mapping) { return unrestored(original, :too_large, build) }

  Restored { text, summary } = restore(original, mapping)
  Report {
    status: :restored,
    build,
    original,
    text,
    key: summary?.key,
    exception: summary?.exception,
  }
}

fn unrestored(original: [u8], status: Status, build: Text?) -> Report {
  Report { status, build, original, text: original }
}

// The part of the stream that an event accounts for.
spec fn input_of(event: Event) -> [u8] {
  match event {
    :needs_input | :needs_mapping(_) => []
    :text(line) => line
    :report(report) => report.original
  }
}
