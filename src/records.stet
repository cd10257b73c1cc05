// The rows that the server saves. A form shows the message that follows each `where`.
import ../share/free_share { Length, Percent }

pub type UserName = Text
  where not it.is_blank() and it.char_count() <= 100, "Enter a name of up to 100 characters."

pub type Title = Text
  where not it.is_blank() and it.char_count() <= 200, "Enter a title of up to 200 characters."

pub type Collection = Text where it.char_count() <= 200, "Keep this to 200 characters."

// Everyone who is signed in may see all of a poem's row.
pub data Poem {
  title: Title,
  collection: Collection,
  poet_id: Text,
  length: Length,
  free_percent: Percent,
  is_open: Bool = true,
}

pub fn Poem.free_lines(self) -> Int { free_share.free_lines(@length, @free_percent) }
