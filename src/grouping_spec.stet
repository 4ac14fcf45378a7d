// Says what a key is made of, in terms that have no build, short name or line number. Only proofs
// use it. Keys are stored, so a change that needs an edit here also needs the owner's word.

part of grouping

pub type Name = List<u8>

pub spec data Calls { mapped: List<Name> = [], unmapped: List<Name> = [] }

pub spec fn calls_on(line: ResolvedLine) -> Calls {
  Calls { mapped: counted(line.readings), unmapped: unmapped_call(line) }
}

spec fn unmapped_call(line: ResolvedLine) -> List<Name> {
  if line.readings.is_empty() and line.frame is some(frame) and not is_compilers_frame(frame) {
    [frame.class.bytes + "." + frame.method]
  } else {
    []
  }
}

spec fn counted(readings: [Reading]) -> List<Name> {
  choices = choices_in(readings)
  if choices.is_empty() { return [] }
  if choices.size == 1 { choices[0] } else { [choices.map(names => names.join(" ")).join("|")] }
}

spec fn written(reading: Reading) -> List<Name> {
  reading.filter(call => not is_added_by_compiler(call)).map(call => call.name)
}

spec fn top_five(frames: [Calls]) -> List<Name> {
  mapped = mapped_in(frames)
  all = if mapped.is_empty() { unmapped_in(frames) } else { mapped }
  all[..min(all.size, 5)]
}

spec fn mapped_in(frames: [Calls]) -> List<Name> { frames.flat_map(calls => calls.mapped) }

spec fn unmapped_in(frames: [Calls]) -> List<Name> { frames.flat_map(calls => calls.unmapped) }

spec fn describes(chain: [Thrown], stacks: [Stack]) -> Bool {
  chain.size == stacks.size and every i, stack in stacks {
    chain[i].exception == stack.exception and chain[i].calls == top_five(stack.frames)
  }
}

// Two reports whose lines mean the same have one key, whatever their mappings.
pub proof fn same_meaning_same_key(
  a: [ResolvedLine],
  mapping_a: Mapping,
  b: [ResolvedLine],
  mapping_b: Mapping,
) {
  require meanings_of(a, mapping_a) == meanings_of(b, mapping_b)
  claim summarize(a, mapping_a) == summarize(b, mapping_b)
}

// A frame's meaning doesn't depend on its lines, on the compiler's methods within a reading, or on
// the order or the repeats of its readings.
pub proof fn same_names_count_the_same(a: [Reading], b: [Reading]) {
  require every reading in a {
    any other in b { written(reading) == written(other) }
  }

  require every reading in b {
    any other in a { written(reading) == written(other) }
  }

  claim counted(a) == counted(b)

  same_members_sorted(choices_in(a), choices_in(b), (x, y) => x < y)
}
