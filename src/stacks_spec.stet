// Says which stacks a crash has, in terms that have no build, short name or line number. Only
// proofs use it. Keys are stored, so a change that needs an edit here also needs the owner's word.

part of stacks

// All that a line of a report can contribute.
pub spec type Meaning =
  | frame(Calls)
  | unrecognized_frame
  | cause(Name?)
  | suppressed
  | elision(Mention?)
  | heading(Mention?)
  | text(Mention?)

// A class's readable name, and whether the report writes that class with a dot.
pub spec data Mention { class: Name, has_dot: Bool }

pub spec data Stack { exception: Name? = none, frames: List<Calls> = [] }

pub spec data Crash {
  earlier: List<Stack> = [],
  last: Stack = Stack {},
  // The last stack takes no more frames.
  has_ended: Bool = false,
  is_searching: Bool = true,
  // There has been a frame, or the class at which the search stops.
  has_begun: Bool = false,
  // Another thread's heading has come.
  is_over: Bool = false,
}

pub spec fn meanings_of(lines: [ResolvedLine], mapping: Mapping) -> [Meaning] {
  lines.map(line => meaning_of(line, mapping))
}

spec fn meaning_of(line: ResolvedLine, mapping: Mapping) -> Meaning {
  if line.frame is not none { return :frame(calls_on(line)) }
  if without_indent(line.bytes).starts_with("at ") { return :unrecognized_frame }
  if line.bytes.strip_prefix("Caused by: ") is some(cause) {
    return :cause(exception_in(cause, mapping))
  }

  if is_suppressed(line.bytes) { return :suppressed }
  if is_heading(line.bytes) { return :heading(mention_on(line, mapping)) }
  if is_elision(line.bytes) { return :elision(mention_on(line, mapping)) }
  :text(mention_on(line, mapping))
}

spec fn mention_on(line: ResolvedLine, mapping: Mapping) -> Mention? {
  text = without_thread(line.bytes)
  class = exception_in(text, mapping) else return none
  Mention { class, has_dot: text.cut(':').0.has('.') }
}

pub spec fn crash_of(lines: [Meaning]) -> Crash {
  decreases lines.size

  line = lines.last() else return Crash {}
  crash_of(lines[..lines.size - 1]).with_line(line)
}

spec fn Crash.with_line(self, line: Meaning) -> Crash {
  if @is_over or (@has_begun and line is :heading(_)) { return Crash { ..self, is_over: true } }

  match line {
    :frame(calls) => {
      frames = if @has_ended { @last.frames } else { @last.frames + [calls] }
      Crash { ..self, last: Stack { ..@last, frames }, is_searching: false, has_begun: true }
    }
    :unrecognized_frame => self
    :cause(exception) => Crash {
      earlier: @stacks(),
      last: Stack { exception },
      is_searching: false,
      has_begun: @has_begun,
    }
    :suppressed => Crash { ..self, has_ended: true, is_searching: false }
    :elision(_) if not @earlier.is_empty() => Crash { ..self, has_ended: true }
    :elision(mention) | :heading(mention) | :text(mention) => {
      if not @last.frames.is_empty() { return Crash { ..self, has_ended: true } }
      if @is_searching and mention is some(named) { @with_mention(named) } else { self }
    }
  }
}

// The exception is the first class with a dot and the ending, or else the last with the ending, or
// else the last of all.
spec fn Crash.with_mention(self, mention: Mention) -> Crash {
  taken = Crash { ..self, last: Stack { exception: mention.class } }
  if has_ending(mention.class) {
    return Crash { ..taken, is_searching: not mention.has_dot, has_begun: mention.has_dot }
  }

  if has_ending(@last.exception) { self } else { taken }
}

spec fn has_ending(class: Name?) -> Bool {
  class is some(name) and (name.ends_with("Exception") or name.ends_with("Error"))
}

pub spec fn Crash.stacks(self) -> List<Stack> { @earlier + [@last] }

spec fn stacks_in(sections: [Section]) -> List<Stack> {
  sections.map(section => Stack {
    exception: section.exception,
    frames: section.frames.map(line => calls_on(line)),
  })
}

// Nothing below a crash's end changes it.
proof fn end_is_final(lines: [Meaning], end: Int) {
  require 0 <= end <= lines.size, crash_of(lines[..end]).is_over
  decreases lines.size
  claim crash_of(lines) == crash_of(lines[..end])

  if end < lines.size { end_is_final(lines[..lines.size - 1], end) }
}
