// The desk's arithmetic. The server decides by it, and the page draws it.
import ./lines { Lines }

// The lines of one poem that one applicant holds from earlier grants, those that are on offer to
// them for a fee, and those that they ask for. A line may be among all three.
pub data Coverage {
  length: Int,
  free_lines: Int,
  held: Lines,
  on_offer: Lines = Lines {},
  asked: Lines = Lines {},
}

// What the applicant would hold if the request were granted, and their offers paid for.
pub fn Coverage.combined(self) -> Lines {
  claim every line: Int {
    result.has(line) == (@held.has(line) or @on_offer.has(line) or @asked.has(line))
  }

  @held.union(@on_offer.union(@asked))
}

pub fn Coverage.only_on_offer(self) -> Lines { @on_offer.difference(@held) }

pub fn Coverage.new_lines(self) -> Lines { @asked.difference(@held.union(@on_offer)) }

pub fn Coverage.repeated_lines(self) -> Lines { @asked.intersection(@held) }

pub fn Coverage.total(self) -> Int {
  // Asking again for lines that one holds adds nothing, and no request lowers the total.
  claim if @held.has_all(@asked) { result == @held.union(@on_offer).size() }
  claim result >= @held.size() and result >= @on_offer.size() and result >= @asked.size()

  together = @combined()
  proof lines.no_larger(@held, together)
  proof lines.no_larger(@on_offer, together)
  proof lines.no_larger(@asked, together)
  proof lines.no_larger(@held.union(@on_offer), together)
  proof lines.no_larger(together, @held.union(@on_offer))
  together.size()
}

pub fn Coverage.is_within_share(self) -> Bool {
  claim result == (@held.union(@on_offer.union(@asked)).line_count() <= @free_lines)

  @total() <= @free_lines
}

test "a line counts once, and the share can be used to its last line" {
  (held, asked) = (lines.read("1-4", 40), lines.read("3-6", 40))
  coverage = Coverage { length: 40, free_lines: 6, held, asked }
  expect coverage.new_lines().text() == "5–6" and coverage.repeated_lines().text() == "3–4"
  expect coverage.total() == 6 and coverage.is_within_share()
  expect not Coverage { ..coverage, free_lines: 5 }.is_within_share()
}

test "a line that's held, on offer and asked for counts once" {
  (held, on_offer, asked) = (lines.read("1-4", 40), lines.read("3-9", 40), lines.read("4-10", 40))
  coverage = Coverage { length: 40, free_lines: 10, held, on_offer, asked }
  expect coverage.only_on_offer().text() == "5–9" and coverage.new_lines().text() == "10"
  expect coverage.total() == 10 and coverage.is_within_share()
}

// The desk works these out for every waiting request, each time that it's drawn.
test "a request for many lines is no more work than one for few" {
  many = 1_000_000_000_000
  held = Lines { passages: [lines.Passage { first: 1, last: 4 }] }
  asked = Lines { passages: [lines.Passage { first: 3, last: many }] }
  coverage = Coverage { length: many, free_lines: 10, held, asked }
  expect coverage.new_lines().size() == many - 4 and coverage.repeated_lines().text() == "3–4"
}
