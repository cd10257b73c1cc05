// The fields that the forms share.

// An input and its label. If what's typed is refused, Stet puts the reason after the label, inside
// the div.
pub view Field(label: Str, ...input) {<div><label>{label} <input .../></label></div>}

// A form reads it as `note`.
pub view NoteField(label: Str) {
  <div><label>{label} <textarea name="note"></textarea></label></div>
}
