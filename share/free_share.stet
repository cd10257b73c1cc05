// How much of a poem may be quoted without asking its poet.

pub const max_lines = 10_000

pub type Length = Int where 1 <= it <= max_lines, "Enter a length from 1 to 10,000 lines."
pub type Percent = Int where 0 <= it <= 100, "Enter a whole percentage from 0 to 100."

pub fn free_lines(length: Length, percent: Percent) -> Int {
  // It's the most whole lines that don't come to more than the share.
  claim result * 100 <= length * percent < (result + 1) * 100

  // Short of 100%, the free share is never the whole poem.
  claim if percent < 100 { result < length }

  length * percent / 100
}

expect free_lines(19, 10) == 1 and free_lines(20, 10) == 2
expect free_lines(1, 99) == 0 and free_lines(14, 100) == 14
