// Facts about counting lines, for the proofs. None of this runs.
part of lines

// Tidy passages have no line in common, so their sizes add up to the number of lines.
proof fn sizes_add_up(passages: [Passage], from: Int, to: Int) {
  require are_tidy(passages)
  require every passage in passages { from <= passage.first and passage.last < to }
  claim count_in(passages, from, to) == passages.sum(passage => passage.last - passage.first + 1)

  if passages.last() is some(latest) {
    earlier = passages[..passages.size - 1]
    sizes_add_up(earlier, from, latest.first)
    range_list_join(from, latest.first, to)
    range_list_join(latest.first, latest.last + 1, to)
    count_same(
      range_list(from, latest.first),
      line => covers(passages, line),
      line => covers(earlier, line),
    )
    prove count_in(passages, latest.first, latest.last + 1) == latest.last - latest.first + 1
    prove count_in(passages, latest.last + 1, to) == 0
  }
}

// A part of some lines is no larger than all of them.
pub proof fn no_larger(part: Lines, whole: Lines) {
  claim if every line: Int { whole.has(line) or not part.has(line) } {
    part.line_count() <= whole.line_count()
  }

  if every line: Int { whole.has(line) or not part.has(line) } {
    no_larger_in(part.passages, whole.passages, Int.min_value(), Int.max_value() + 1)
  }
}

proof fn no_larger_in(part: [Passage], whole: [Passage], from: Int, to: Int) {
  require every line in from..to { covers(whole, line) or not covers(part, line) }
  decreases to - from
  claim count_in(part, from, to) <= count_in(whole, from, to)

  if from < to { no_larger_in(part, whole, from, to - 1) }
}
