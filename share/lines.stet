// A choice of lines from a poem, which people write as "1-4, 9".
part line_lemmas

import ./free_share { Length }

// Lines that follow one another, including both ends.
pub data Passage { key first: Int, last: Int }

pub fn Passage.size(self) -> Int { @last - @first + 1 }

pub fn Passage.has(self, line: Int) -> Bool { @first <= line <= @last }

pub fn Passage.text(self) -> Text {
  if @first == @last { "{@first}" } else { "{@first}–{@last}" }
}

// Lines are saved, sent, counted and combined as passages, so asking for a whole epic takes no more
// room or time than asking for a couplet. The claims give each answer line by line.
pub data Lines { passages: List<Passage> = [] }

pub fn Lines.has(self, line: Int) -> Bool { @passages.any(passage => passage.has(line)) }

pub fn Lines.is_empty(self) -> Bool { @passages.is_empty() }

// Groups the lines into the fewest passages, in order, so the same lines are always `==`.
pub fn Lines.joining(passages: [Passage]) -> Lines {
  claim every line: Int { result.has(line) == covers(passages, line) }

  claim are_tidy(result.passages)

  var found = List<Passage>()
  in_order = passages.sorted_by(passage => passage.first)
  for done, passage in in_order {
    invariant are_tidy(found)
    invariant every earlier in found {
      every i in done..in_order.size { earlier.first <= in_order[i].first }
    }

    invariant every line: Int { covers(found, line) == covers(in_order[..done], line) }

    if passage.first <= passage.last { add_passage(edit found, passage) }
  }

  Lines { passages: found }
}

// None is empty, and each ends at least a line short of any that's after it.
pub spec fn are_tidy(passages: [Passage]) -> Bool {
  (every passage in passages { passage.first <= passage.last }) and every j in 0..passages.size {
    every i in 0..j { passages[i].last + 1 < passages[j].first }
  }
}

fn add_passage(edit found: List<Passage>, next: Passage) {
  proved require are_tidy(found) and next.first <= next.last
  proved require every passage in found { passage.first <= next.first }
  claim are_tidy(found)
  claim every passage in found { passage.first <= next.first }
  claim every line: Int {
    covers(found, line) == (next.has(line) or covers(old found, line))
  }

  if found.last() is some(latest) and next.first <= latest.last + 1 {
    found[found.size - 1].last = max(latest.last, next.last)
  } else {
    found.push(next)
  }
}

pub fn Lines.of(numbers: Set<Int>) -> Lines {
  claim every line: Int { result.has(line) == numbers.has(line) }

  Lines.joining(numbers.keys().map(line => Passage { first: line, last: line }))
}

// What `size` means. It goes through every number once, so no line can be counted twice.
pub spec fn Lines.line_count(self) -> Int {
  count_in(@passages, Int.min_value(), Int.max_value() + 1)
}

spec fn count_in(passages: [Passage], from: Int, to: Int) -> Int {
  range_list(from, to).count(line => covers(passages, line))
}

pub spec fn covers(passages: [Passage], line: Int) -> Bool {
  any passage in passages { passage.first <= line <= passage.last }
}

pub fn Lines.size(self) -> Int {
  claim result == @line_count()

  tidied = Lines.joining(@passages)
  proof sizes_add_up(tidied.passages, Int.min_value(), Int.max_value() + 1)
  proof no_larger(tidied, self)
  proof no_larger(self, tidied)
  tidied.passages.sum(passage => passage.size())
}

pub fn Lines.has_all(self, other: Lines) -> Bool {
  claim result == every line: Int { @has(line) or not other.has(line) }

  missing = other.difference(self)
  prove if missing.passages.first() is some(passage) { missing.has(passage.first) }
  missing.is_empty()
}

pub fn Lines.union(self, other: Lines) -> Lines {
  claim every line: Int { result.has(line) == (@has(line) or other.has(line)) }

  Lines.joining(@passages + other.passages)
}

pub fn Lines.difference(self, other: Lines) -> Lines {
  claim every line: Int { result.has(line) == (@has(line) and not other.has(line)) }
  claim are_tidy(result.passages)

  tidied = Lines.joining(@passages).passages
  if tidied.is_empty() { return Lines {} }
  span = Passage { first: tidied[0].first, last: tidied[tidied.size - 1].last }
  @gaps_in(span).union(other).gaps_in(span)
}

// The lines of `span` that aren't among these.
fn Lines.gaps_in(self, span: Passage) -> Lines {
  claim every line: Int { result.has(line) == (span.has(line) and not @has(line)) }
  claim are_tidy(result.passages)

  var gaps = List<Passage>(), next = span.first
  tidied = Lines.joining(@passages).passages
  for done, passage in tidied {
    invariant next >= span.first
    invariant every i in 0..done { tidied[i].last < next }
    invariant every i in done..tidied.size { next == span.first or next <= tidied[i].first }
    invariant every line: Int {
      covers(gaps, line) == (span.has(line) and line < next and not covers(tidied, line))
    }

    gaps.push(Passage { first: next, last: min(passage.first - 1, span.last) })
    next = max(next, passage.last + 1)
  }

  gaps.push(Passage { first: next, last: span.last })
  Lines.joining(gaps)
}

pub fn Lines.intersection(self, other: Lines) -> Lines {
  claim every line: Int { result.has(line) == (@has(line) and other.has(line)) }

  @difference(@difference(other))
}

pub fn Lines.overlaps(self, other: Lines) -> Bool {
  claim result == any line: Int { @has(line) and other.has(line) }

  shared = @intersection(other)
  prove if shared.passages.first() is some(passage) { shared.has(passage.first) }
  not shared.is_empty()
}

// Returns 0 if there aren't any.
pub fn Lines.last_line(self) -> Int {
  claim every length: Length {
    (result <= length) == every passage in @passages { passage.last <= length }
  }

  @passages.map(passage => passage.last).max() else 0
}

pub fn Lines.are_in_poem(self, length: Int) -> Bool {
  @passages.all(passage => 1 <= passage.first and passage.last <= length)
}

// Returns text such as "1–4, 9", which `read` accepts.
pub fn Lines.text(self) -> Text { @passages.map(passage => passage.text()).join(", ") }

// Returns text such as "lines 1–4, 9" or "line 9", for use in a sentence.
pub fn Lines.phrase(self) -> Text {
  if @is_one_line() { "line {@text()}" } else { "lines {@text()}" }
}

pub fn Lines.is_one_line(self) -> Bool { @passages is [only] and only.size() == 1 }

pub data Unreadable { message: Text }

// This bounds the passages that one request can have. Spaces don't count, since `text` adds them,
// and what it writes has to read back.
const max_characters = 2_000

// Reads what someone typed. Passages may overlap, and be in any order.
pub fn read(typed: Str, length: Length) -> Lines {
  claim every line: Int {
    if succeeds and result.has(line) { 1 <= line <= length }
  }

  claim if succeeds { not result.is_empty() and result.are_in_poem(length) }

  if typed.replace(" ", "").char_count() > max_characters {
    fail Unreadable { message: "That's too many passages for one request." }
  }

  var passages = List<Passage>()
  for part in typed.replace("–", "-").replace("—", "-").replace(";", ",").split(',') {
    invariant every passage in passages { 1 <= passage.first and passage.last <= length }

    if part.is_blank() { continue }
    passages.push(read_passage(part, length))
  }

  chosen = Lines.joining(passages)
  if chosen.is_empty() { fail Unreadable { message: "Choose at least one line." } }
  chosen
}

fn read_passage(typed: Str, length: Length) -> Passage {
  (start, end) = typed.cut('-')
  first = read_number(start, length)
  last = read_number(end else start, length)
  if first > last {
    fail Unreadable { message: "Put the earlier line first, as in {last}-{first}." }
  }

  Passage { first, last }
}

fn read_number(typed: Str, length: Length) -> Int {
  line = typed.trim().to_int() else fail Unreadable { message: "Write line numbers like 1-4, 9." }
  if line < 1 { fail Unreadable { message: "Lines are numbered from 1." } }
  if line > length {
    fail Unreadable { message: "This poem ends at line {length}." }
  }

  line
}
