// A choice of lines from a poem is a Set of their numbers, so no line is ever in it twice. People
// write one as "1-4, 9".
import ./free_share { Length }

// Lines that follow one another, including both ends.
pub data Passage { key first: Int, last: Int }

pub fn Passage.size(self) -> Int { @last - @first + 1 }

pub fn Passage.has(self, line: Int) -> Bool { @first <= line <= @last }

pub fn Passage.text(self) -> Text {
  if @first == @last { "{@first}" } else { "{@first}–{@last}" }
}

// Groups the lines into the fewest passages, in the poem's order.
pub fn passages(lines: Set<Int>) -> List<Passage> {
  // The passages have all of these lines, and no others.
  claim every line: Int {
    lines.has(line) == any passage in result { passage.has(line) }
  }

  var found = List<Passage>()
  in_order = lines.keys().sorted()
  for done, line in in_order {
    invariant every passage in found { passage.first <= passage.last }
    invariant every other: Int {
      in_order[..done].has(other) == any passage in found { passage.has(other) }
    }

    add_line(edit found, line)
  }

  found
}

fn add_line(edit found: List<Passage>, line: Int) {
  proved require every passage in found { passage.first <= passage.last }
  claim every passage in found { passage.first <= passage.last }
  claim every other: Int {
    (any passage in found { passage.has(other) })
      == (other == line or any passage in old found { passage.has(other) })
  }

  if found.last() is some(latest) and latest.last + 1 == line {
    found[found.size - 1].last = line
  } else {
    found.push(Passage { first: line, last: line })
  }
}

// Returns text such as "1–4, 9", which `read` accepts.
pub fn write(lines: Set<Int>) -> Text { passages(lines).map(passage => passage.text()).join(", ") }

// Returns text such as "lines 1–4, 9" or "line 9", for use in a sentence.
pub fn phrase(lines: Set<Int>) -> Text {
  if lines.size == 1 { "line {write(lines)}" } else { "lines {write(lines)}" }
}

pub fn are_in_poem(lines: Set<Int>, length: Int) -> Bool { lines.all(line => 1 <= line <= length) }

pub data Unreadable { message: Text }

// Each passage may have thousands of lines, so this bounds the work that one call can ask for.
const max_characters = 2_000

// Reads what someone typed. Passages may overlap, and be in any order.
pub fn read(typed: Str, length: Length) -> Set<Int> {
  claim if succeeds { not result.is_empty() and are_in_poem(result, length) }

  if typed.char_count() > max_characters {
    fail Unreadable { message: "That's too many passages for one request." }
  }

  var lines = Set<Int>()
  for part in typed.replace("–", "-").replace("—", "-").replace(";", ",").split(',') {
    if part.is_blank() { continue }
    passage = read_passage(part, length)
    for line in passage.first..=passage.last { lines.add(line) }
  }

  if lines.is_empty() { fail Unreadable { message: "Choose at least one line." } }
  lines
}

fn read_passage(typed: Str, length: Length) -> Passage {
  (start, end) = typed.cut('-')
  first = read_number(start, length)
  last = read_number(end else start, length)
  if first > last {
    fail Unreadable { message: "Put the earlier line first, as in {last}-{first}." }
  }

  Passage { first, last }
}

fn read_number(typed: Str, length: Length) -> Int {
  line = typed.trim().to_int() else fail Unreadable { message: "Write line numbers like 1-4, 9." }
  if line < 1 { fail Unreadable { message: "Lines are numbered from 1." } }
  if line > length {
    fail Unreadable { message: "This poem ends at line {length}." }
  }

  line
}
