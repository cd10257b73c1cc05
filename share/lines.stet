// A choice of lines from a poem, which people write as "1-4, 9".
import ./free_share { Length }

// Lines that follow one another, including both ends.
pub data Passage { key first: Int, last: Int }

pub fn Passage.size(self) -> Int { @last - @first + 1 }

pub fn Passage.has(self, line: Int) -> Bool { @first <= line <= @last }

fn Passage.numbers(self) -> Set<Int> {
  claim every line: Int { result.has(line) == @has(line) }

  var numbers = Set<Int>()
  for line in @first..=@last { numbers.add(line) }
  numbers
}

pub fn Passage.text(self) -> Text {
  if @first == @last { "{@first}" } else { "{@first}–{@last}" }
}

// Lines are saved and sent as passages, so asking for a whole epic takes no more room than asking
// for a couplet. They're counted and combined as a Set, where no line can be twice.
pub data Lines { passages: List<Passage> = [] }

pub fn Lines.has(self, line: Int) -> Bool { @passages.any(passage => passage.has(line)) }

pub fn Lines.is_empty(self) -> Bool { @passages.is_empty() }

pub fn Lines.numbers(self) -> Set<Int> {
  claim every line: Int { result.has(line) == @has(line) }

  var numbers = Set<Int>()
  for done, passage in @passages {
    invariant every line: Int {
      numbers.has(line) == any earlier in @passages[..done] { earlier.has(line) }
    }

    numbers.add_all(passage.numbers())
  }

  numbers
}

// Groups the lines into the fewest passages, in order, so the same lines are always `==`.
pub fn Lines.of(numbers: Set<Int>) -> Lines {
  claim every line: Int { result.has(line) == numbers.has(line) }

  var found = List<Passage>()
  in_order = numbers.keys().sorted()
  for done, line in in_order {
    invariant every passage in found { passage.first <= passage.last }
    invariant every other: Int {
      in_order[..done].has(other) == any passage in found { passage.has(other) }
    }

    add_line(edit found, line)
  }

  Lines { passages: found }
}

fn add_line(edit found: List<Passage>, line: Int) {
  proved require every passage in found { passage.first <= passage.last }
  claim every passage in found { passage.first <= passage.last }
  claim every other: Int {
    (any passage in found { passage.has(other) })
      == (other == line or any passage in old found { passage.has(other) })
  }

  if found.last() is some(latest) and latest.last + 1 == line {
    found[found.size - 1].last = line
  } else {
    found.push(Passage { first: line, last: line })
  }
}

pub fn Lines.size(self) -> Int { @numbers().size }

pub fn Lines.has_all(self, other: Lines) -> Bool {
  claim result == every line: Int { @has(line) or not other.has(line) }

  @numbers().has_all(other.numbers())
}

pub fn Lines.union(self, other: Lines) -> Lines { Lines.of(@numbers().union(other.numbers())) }

pub fn Lines.difference(self, other: Lines) -> Lines {
  Lines.of(@numbers().difference(other.numbers()))
}

pub fn Lines.intersection(self, other: Lines) -> Lines {
  Lines.of(@numbers().intersection(other.numbers()))
}

pub fn Lines.are_in_poem(self, length: Int) -> Bool {
  @passages.all(passage => 1 <= passage.first and passage.last <= length)
}

// Returns text such as "1–4, 9", which `read` accepts.
pub fn Lines.text(self) -> Text { @passages.map(passage => passage.text()).join(", ") }

// Returns text such as "lines 1–4, 9" or "line 9", for use in a sentence.
pub fn Lines.phrase(self) -> Text {
  if @is_one_line() { "line {@text()}" } else { "lines {@text()}" }
}

pub fn Lines.is_one_line(self) -> Bool { @passages is [only] and only.size() == 1 }

pub data Unreadable { message: Text }

// Each passage may have thousands of lines, so this bounds the work that one call can ask for.
const max_characters = 2_000

// Reads what someone typed. Passages may overlap, and be in any order.
pub fn read(typed: Str, length: Length) -> Lines {
  claim every line: Int {
    if succeeds and result.has(line) { 1 <= line <= length }
  }

  claim if succeeds { not result.is_empty() }

  if typed.char_count() > max_characters {
    fail Unreadable { message: "That's too many passages for one request." }
  }

  var numbers = Set<Int>()
  for part in typed.replace("–", "-").replace("—", "-").replace(";", ",").split(',') {
    invariant every line in numbers { 1 <= line <= length }

    if part.is_blank() { continue }
    numbers.add_all(read_passage(part, length).numbers())
  }

  chosen = Lines.of(numbers)
  if chosen.is_empty() { fail Unreadable { message: "Choose at least one line." } }
  chosen
}

fn read_passage(typed: Str, length: Length) -> Passage {
  (start, end) = typed.cut('-')
  first = read_number(start, length)
  last = read_number(end else start, length)
  if first > last {
    fail Unreadable { message: "Put the earlier line first, as in {last}-{first}." }
  }

  Passage { first, last }
}

fn read_number(typed: Str, length: Length) -> Int {
  line = typed.trim().to_int() else fail Unreadable { message: "Write line numbers like 1-4, 9." }
  if line < 1 { fail Unreadable { message: "Lines are numbered from 1." } }
  if line > length {
    fail Unreadable { message: "This poem ends at line {length}." }
  }

  line
}
