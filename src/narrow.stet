// Rules out the entries that can't be in a stack, given the frames above and below them.

import ./mapping { Entry }

// The entries that one line of a report can be in. It's empty if the mapping has none for the line.
pub type Candidates = List<read Entry>

spec fn can_call(caller: Entry, callee: Entry) -> Bool {
  listed = caller.callees else return true
  method = callee.origins[callee.origins.size - 1].name
  callee.is_outline or method.ends_with(".<clinit>") or listed.has(method)
}

// Of two neighbors, a truth has both or neither.
pub spec fn are_linked(caller: Entry?, callee: Entry?) -> Bool {
  if caller is some(outer) and callee is some(inner) {
    can_call(outer, inner)
  } else {
    caller is none and callee is none
  }
}

// Whether the app could really have been in these entries. A whole run of lines may have none.
pub spec fn is_possible(truth: [Entry?], lines: [Candidates]) -> Bool {
  truth.size == lines.size
    and (every i in 0..lines.size {
      if truth[i] is some(entry) { lines[i].has(entry) }
    })
    and every i in 1..lines.size {
      lines[i].is_empty() or lines[i - 1].is_empty() or are_linked(truth[i], truth[i - 1])
    }
}

// Narrows each run of lines that have candidates. Any other line ends a run, since the table
// doesn't say what the platform's code can call, or what was left out of a report.
pub fn narrow_stacks(edit lines: [Candidates]) {
  claim every i in 0..lines.size { is_part(lines[i], (old lines)[i]) }

  // No entry that the app could have been in is ruled out.
  claim every truth: List<Entry?> {
    if is_possible(truth, old lines) { is_possible(truth, lines) }
  }

  var start = 0
  for end in 0..lines.size + 1 {
    if end < lines.size and not lines[end].is_empty() { continue }
    if lines[start..end].any(frame => frame.size > 1) { narrow_run(edit lines, start, end) }
    start = end + 1
  }
}

fn narrow_run(edit lines: [Candidates], start: Int, end: Int) {
  proved require 0 <= start <= end <= lines.size
    and every i in start..end { not lines[i].is_empty() }
  claim every i in 0..lines.size { is_part(lines[i], (old lines)[i]) }
  claim every truth: List<Entry?> {
    if is_possible(truth, old lines) { is_possible(truth, lines) }
  }

  spec before = lines
  kept = narrow(lines[start..end]) else return
  prove every truth: List<Entry?> {
    if is_possible(truth, before) {
      every i in start..end {
        if truth[i] is some(entry) { kept[i - start].has(entry) }
      }
    }
  }

  for i in start..end { lines[i] = kept[i - start] }
}

// Takes a stack with its innermost frame first, so that each frame is called by the next. Returns
// none if no choice of entries fits, since there's then no telling which frame to doubt.
fn narrow(stack: [Candidates]) -> List<Candidates>? {
  proved require every frame in stack { not frame.is_empty() }
  claim if result is some(narrowed) {
    narrowed.size == stack.size and every i in 0..stack.size { is_part(narrowed[i], stack[i]) }
  }

  claim every truth: List<Entry?> {
    if is_possible(truth, stack) {
      if result is some(narrowed) {
        is_possible(truth, narrowed)
      } else {
        any entry in truth { entry is none }
      }
    }
  }

  var kept = copy stack
  for i in 1..kept.size {
    // Every caller that's kept has a callee, which is why the pass back can't empty a frame.
    invariant every k in 1..i {
      every caller in kept[k] {
        any callee in kept[k - 1] { can_call(caller, callee) }
      }
    }

    kept[i] = able_to_call(kept[i], kept[i - 1])
    if kept[i].is_empty() { return none }
  }

  for i in reverse 1..kept.size {
    invariant every truth: List<Entry?> {
      if is_possible(truth, stack) { is_possible(truth, kept) }
    }

    invariant every k in 1..i {
      every caller in kept[k] {
        any callee in kept[k - 1] { can_call(caller, callee) }
      }
    }

    kept[i - 1] = callable_from(kept[i - 1], kept[i])
  }

  kept
}

// This and `callable_from` use sets because a frame with no line can have thousands of candidates.
fn able_to_call(callers: Candidates, callees: Candidates) -> Candidates {
  proved require not callees.is_empty()
  claim every caller in result {
    callers.has(caller) and any callee in callees { can_call(caller, callee) }
  }

  claim every caller in callers {
    every callee in callees {
      if can_call(caller, callee) { result.has(caller) }
    }
  }

  if callees.any(callee => is_called_implicitly(callee)) { return callers }
  methods = Set.of(callees.map(callee => callee.method()))
  callers.filter(caller => {
    listed = caller.callees else return true
    listed.any(method => methods.has(method))
  })
}

fn callable_from(callees: Candidates, callers: Candidates) -> Candidates {
  claim every callee in result { callees.has(callee) }
  claim every caller in callers {
    every callee in callees {
      if can_call(caller, callee) { result.has(callee) }
    }
  }

  var methods = Set<Str>()
  for caller in callers {
    listed = caller.callees else return callees
    for method in listed { methods.add(method) }
  }

  callees.filter(callee => is_called_implicitly(callee) or methods.has(callee.method()))
}

// A list of calls needn't have these. The compiler adds calls of outlines, and any code that
// touches a class may set off its initializer.
fn is_called_implicitly(entry: Entry) -> Bool {
  entry.is_outline or entry.method().ends_with(".<clinit>")
}

// Narrowing adds no candidate, and never takes away a line's last one.
pub spec fn is_part(kept: [read Entry], all: [read Entry]) -> Bool {
  kept.is_empty() == all.is_empty() and every entry in kept { all.has(entry) }
}
