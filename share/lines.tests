fn problem_with(typed: Str) -> Text {
  _ = read(typed, 40) catch e { return e.message }
  "none"
}

test "passages may overlap, be out of order, and use any kind of dash" {
  expect read("9; 3 – 5, 1-4,, 12—12,", 40) == Lines.of(Set.of([1, 2, 3, 4, 5, 9, 12]))
  expect read("1-40", 40).size() == 40
}

test "each mistake is explained" {
  expect problem_with(each("", " , ")) == "Choose at least one line."
  expect problem_with(each("one", "1-", "-4", "1-2-3", "1 4", "2.5", "99999999999999999999"))
    == "Write line numbers like 1-4, 9."
  expect problem_with("0-3") == "Lines are numbered from 1."
  expect problem_with(each("41", "38-41")) == "This poem ends at line 40."
  expect problem_with("8-5") == "Put the earlier line first, as in 5-8."
  expect problem_with("1,".repeat(1_001)) == "That's too many passages for one request."
}

test "lines are written as the fewest passages" {
  expect Lines.of(Set.of([9, 2, 1, 3, 11, 12])).text() == "1–3, 9, 11–12"
  expect read("7", 40).phrase() == "line 7" and read("7, 8", 40).phrase() == "lines 7–8"
  expect Lines {}.text() == ""
}

type SmallLine = Int where 1 <= it <= 30

test "what's written reads back" (first: SmallLine, others: List<SmallLine>) {
  var numbers = Set.of(others.map(line => Int(line)))
  numbers.add(first)
  lines = Lines.of(numbers)
  expect read(lines.text(), 30) == lines
  expect lines.passages.sum(passage => passage.size()) == numbers.size
}

type Start = Int where 1 <= it <= 5_000
type Stride = Int where 1 <= it <= 5

test "the longest text that's accepted still reads back as the page writes it" (
  start: Start,
  size: Stride,
  gap: Stride,
) {
  (comma, dash) = each((",", "-"), ("; ", " — "))
  parts = List.filled_by(700, i => {
    first = start + i * (size + gap - 1)
    if size == 1 { "{first}" } else { "{first}{dash}{first + size - 1}" }
  })

  count = List.filled_by(700, i => i + 1).partition_point(n => is_accepted(parts[..n].join(comma)))
  longest = read(parts[..count].join(comma), 10_000)
  expect count >= 140 and read(longest.text(), 10_000) == longest
}

fn is_accepted(typed: Str) -> Bool {
  _ = read(typed, 10_000) catch _ { return false }
  true
}

// Passages come in any order, and may overlap, touch or be back to front.
test "counting and combining agree with going through the lines one by one" (
  left: List<(SmallLine, SmallLine)>,
  right: List<(SmallLine, SmallLine)>,
) {
  (a, b) = (as_lines(left), as_lines(right))
  (in_a, in_b) = (ticked(line => a.has(line)), ticked(line => b.has(line)))
  expect a.size() == in_a.size
  expect a.has_all(b) == in_b.all(line => in_a.has(line))
  expect a.overlaps(b) == in_b.any(line => in_a.has(line))
  expect listed(a.union(b)) == ticked(line => in_a.has(line) or in_b.has(line))
  expect listed(a.intersection(b)) == in_a.filter(line => in_b.has(line))
  expect listed(a.difference(b)) == in_a.filter(line => not in_b.has(line))
  expect a.union(b) == b.union(a)
}

// These wouldn't finish if any of them went through the lines one by one.
test "passages that are a billion times as long give answers to match" (
  left: List<(SmallLine, SmallLine)>,
  right: List<(SmallLine, SmallLine)>,
) {
  (a, b) = (as_lines(left), as_lines(right))
  (long_a, long_b) = (stretched(a), stretched(b))
  expect long_a.size() == a.size() * billion
  expect long_a.has_all(long_b) == a.has_all(b)
  expect long_a.union(long_b) == stretched(a.union(b))
  expect long_a.intersection(long_b) == stretched(a.intersection(b))
  expect long_a.difference(long_b) == stretched(a.difference(b))
}

const billion = 1_000_000_000

fn stretched(lines: Lines) -> Lines {
  passages = lines.passages.map(it => Passage {
    first: (it.first - 1) * billion + 1,
    last: it.last * billion,
  })

  Lines { passages }
}

fn as_lines(ends: [(SmallLine, SmallLine)]) -> Lines {
  Lines { passages: ends.map(((first, last)) => Passage { first, last }) }
}

fn ticked(is_ticked: fn(Int) -> Bool) -> List<Int> {
  List.filled_by(30, i => i + 1).filter(line => is_ticked(line))
}

// A line that's in two passages would be listed twice.
fn listed(lines: Lines) -> List<Int> {
  lines.passages.flat_map(passage => ticked(line => passage.has(line)))
}
