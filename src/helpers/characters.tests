// Unicode's own lists of characters, to try the code on all of them.
import unicode

// Every character that has this Unicode property.
pub fn all_with(property: Str) -> List<Char> {
  ranges = unicode.property_ranges(property) else panic("there's no such property")
  ranges.chunks(2).list().flat_map(range => {
    List.filled_by(range[1] - range[0] + 1, i => range[0] + i).filter_map(code => Char.of(code))
  })
}

pub fn all_unseen() -> List<Char> {
  all_with("Default_Ignorable_Code_Point") + "\u{2800}\u{1d159}\u{13441}\u{13442}".chars.list()
}
