// A set of bearings, with a bit for each. The bitset library has 64-bit words, which are slow in a
// page.
import ../rules/wedge { Bearing, bearing }

const word_size = 30
const word_count = 360 / word_size

type Word = u32 where it < 1 << word_size

pub type Aims { words: [Word; word_count] }

pub fn Aims.new() -> Aims {
  claim every aim: Bearing { not result.has(aim) }

  Aims { words: [0; word_count] }
}

pub fn Aims.all() -> Aims {
  claim every aim: Bearing { result.has(aim) }

  Aims { words: [(1 << word_size) - 1; word_count] }
}

pub fn Aims.has(self, aim: Bearing) -> Bool {
  (@words[aim / word_size] >> (aim % word_size)) & 1 == 1
}

pub fn Aims.add(edit self, added: Bearing) {
  claim every aim: Bearing { @has(aim) == (aim == added or old @has(aim)) }

  @words[added / word_size] |= u32(1) << (added % word_size)
}

pub fn Aims.keep_only(edit self, other: Aims) {
  claim every aim: Bearing { @has(aim) == (old @has(aim) and other.has(aim)) }

  for i in 0..word_count { @words[i] &= other.words[i] }
}

pub fn Aims.remove_all(edit self, other: Aims) {
  claim every aim: Bearing { @has(aim) == (old @has(aim) and not other.has(aim)) }

  for i in 0..word_count { @words[i] &= ~other.words[i] }
}

pub fn Aims.overlaps(self, other: Aims) -> Bool {
  claim if not result {
    every aim: Bearing { not (@has(aim) and other.has(aim)) }
  }

  for i in 0..word_count {
    if @words[i] & other.words[i] != 0 { return true }
  }

  false
}

pub fn Aims.is_within(self, other: Aims) -> Bool {
  for i in 0..word_count {
    if @words[i] & ~other.words[i] != 0 { return false }
  }

  true
}

// The aim that's halfway round the set, counting from a gap so that a run past north stays whole.
pub fn Aims.middle(self) -> Bearing {
  claim @has(result)

  var gap = 0, found = List<Bearing>()
  while gap < 360 and @has(gap) { gap += 1 }
  for turn in gap..gap + 360 {
    if @has(bearing(turn)) { found.push(bearing(turn)) }
  }

  found.get(found.size / 2) else panic("there's no aim to choose")
}
