// Facts about counting lines, for the proofs. None of this runs.
part of lines

// Tidy passages have no line in common, so their sizes add up to the number of lines.
proof fn sizes_add_up(passages: [Passage], from: Int, to: Int) {
  require are_tidy(passages)
  require every passage in passages { from <= passage.first and passage.last < to }
  claim count_in(passages, from, to) == passages.sum(passage => passage.last - passage.first + 1)

  if passages.last() is some(latest) {
    earlier = passages[..passages.size - 1]
    sizes_add_up(earlier, from, latest.first)
    range_list_join(from, latest.first, to)
    range_list_join(latest.first, latest.last + 1, to)
    count_same(
      range_list(from, latest.first),
      line => covers(passages, line),
      line => covers(earlier, line),
    )
    prove count_in(passages, latest.first, latest.last + 1) == latest.last - latest.first + 1
    prove count_in(passages, latest.last + 1, to) == 0
  }
}

// A part of some lines is no larger than all of them.
pub proof fn no_larger(part: Lines, whole: Lines) {
  claim if every line: Int { whole.has(line) or not part.has(line) } {
    part.line_count() <= whole.line_count()
  }

  if every line: Int { whole.has(line) or not part.has(line) } {
    no_larger_in(part.passages, whole.passages, Int.min_value(), Int.max_value() + 1)
  }
}

proof fn no_larger_in(part: [Passage], whole: [Passage], from: Int, to: Int) {
  require every line in from..to { covers(whole, line) or not covers(part, line) }
  decreases to - from
  claim count_in(part, from, to) <= count_in(whole, from, to)

  if from < to { no_larger_in(part, whole, from, to - 1) }
}

// There's only one way to write some lines as tidy passages, so it says nothing of how they were
// got.
pub proof fn tidy_is_unique(a: [Passage], b: [Passage]) {
  require are_tidy(a), are_tidy(b), every line: Int { covers(a, line) == covers(b, line) }
  claim identical(a, b)

  prove every passage in a { b.has(passage) } by { is_among(passage, a, b) }
  prove every passage in b { a.has(passage) } by { is_among(passage, b, a) }

  same_members_sorted(a, b, (x, y) => x.first < y.first)
}

proof fn is_among(passage: Passage, a: [Passage], b: [Passage]) {
  require are_tidy(a), are_tidy(b), every line: Int { covers(a, line) == covers(b, line) }
  require a.has(passage)
  claim b.has(passage)

  prove covers(a, passage.first)
  prove covers(b, passage.first)
  prove every other in b {
    if other.has(passage.first) { other == passage }
  } by {
    reaches_as_far(passage, a, other, b, passage.first)
    reaches_as_far(other, b, passage, a, passage.first)
  }
}

// The lines on either side of a tidy passage are left out, so another that overlaps it stops there.
proof fn reaches_as_far(passage: Passage, a: [Passage], other: Passage, b: [Passage], shared: Int) {
  require are_tidy(a), every line: Int { covers(a, line) == covers(b, line) }
  require a.has(passage),
    b.has(other),
    passage.first <= shared <= passage.last,
    other.first <= shared <= other.last
  claim passage.first <= other.first and other.last <= passage.last

  prove not covers(a, passage.first - 1) and not covers(a, passage.last + 1)
  prove if other.first < passage.first { covers(b, passage.first - 1) }
  prove if other.last > passage.last { covers(b, passage.last + 1) }
}
