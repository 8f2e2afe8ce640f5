// The three-year cycle.

pub table Letter | text: Str {
  a              | "A"
  b              | "B"
  c              | "C"
}

pub fn parse_letter(word: Str) -> Letter? { Letter.from_name(word.lower_ascii()) }

// Returns the letter that comes this many Advents later.
pub fn Letter.plus(self, years: Int) -> Letter { Letter.all[(Int(self) + years).floor_mod(3)] }

// One known year fixes all the others. A year of the cycle goes by the calendar year of its Advent.
pub data Cycle { advent: u16, letter: Letter }

pub fn Cycle.letter_from(self, advent: u16) -> Letter {
  claim if advent == @advent { result == @letter }

  @letter.plus(Int(advent) - Int(@advent))
}

pub proof fn each_advent_begins_the_next_letter(cycle: Cycle, advent: u16) {
  require advent < 65_535

  claim cycle.letter_from(advent + 1) == match cycle.letter_from(advent) {
    :a => Letter.b
    :b => Letter.c
    :c => Letter.a
  }
}

expect Cycle { advent: 2025, letter: :a }.letter_from(2026) == :b
expect Cycle { advent: 2025, letter: :a }.letter_from(2024) == :c
