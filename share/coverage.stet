// The desk's arithmetic. The server decides by it, and the page draws it.

// The lines of one poem that one applicant holds from earlier grants, and those that they ask for.
pub data Coverage { length: Int, free_lines: Int, held: Set<Int>, asked: Set<Int> = Set() }

// What the applicant would hold if the request were granted.
pub fn Coverage.combined(self) -> Set<Int> {
  claim every line: Int { result.has(line) == (@held.has(line) or @asked.has(line)) }

  @held.union(@asked)
}

pub fn Coverage.new_lines(self) -> Set<Int> { @asked.difference(@held) }

pub fn Coverage.repeated_lines(self) -> Set<Int> { @asked.intersection(@held) }

pub fn Coverage.total(self) -> Int {
  // Asking again for lines that one holds adds nothing, and no request lowers the total.
  claim if @held.has_all(@asked) { result == @held.size }
  claim result >= @held.size and result >= @asked.size

  @combined().size
}

pub fn Coverage.is_within_share(self) -> Bool {
  claim result == (@held.union(@asked).size <= @free_lines)

  @total() <= @free_lines
}

test "a line counts once, and the share can be used to its last line" {
  coverage = Coverage {
    length: 40,
    free_lines: 6,
    held: Set.of([1, 2, 3, 4]),
    asked: Set.of([3, 4, 5, 6]),
  }

  expect coverage.new_lines() == Set.of([5, 6]) and coverage.repeated_lines() == Set.of([3, 4])
  expect coverage.total() == 6 and coverage.is_within_share()
  expect not Coverage { ..coverage, free_lines: 5 }.is_within_share()
}
