// Choosing lines, by typing their numbers or by pressing them.
import ../../share/free_share { Length }
import ../../share/lines { Lines, Passage }

// A longer poem would need too many buttons, so its lines are only typed.
const most_buttons = 120

// `allowed` limits the lines that can be pressed. A form reads the field by `name`.
pub view LinePicker(
  edit typed: Text,
  label: Str,
  name: HtmlName,
  length: Length,
  held: Lines,
  allowed: Lines? = none,
) {
  live chosen = chosen_lines(@typed, length)
  var last_pressed: Int? = none

  // Shift does the same to every line between this one and the last that was pressed.
  fn press(line: Int, is_extending: Bool) {
    start = if is_extending { @last_pressed else line } else { line }
    run = Lines { passages: [Passage { first: min(start, line), last: max(start, line) }] }
    added = if allowed is some(only) { run.intersection(only) } else { copy run }
    @typed = if @chosen.has(line) {
      @chosen.difference(run).text()
    } else if @chosen.is_empty() and not @typed.is_blank() {
      "{@typed}, {added.text()}"  // What can't be read yet is kept, for them to finish or mend.
    } else {
      @chosen.difference(run).union(added).text()
    }

    @last_pressed = line
  }

  <div>
    <label>
      {label}
      <input name={name} value={edit @typed} placeholder="1-4, 9" autocomplete="off" required/>
    </label>
  </div>
  if length <= most_buttons {
    <div class="picker" role="group" aria-label="Lines of the poem">
      for line in 1..=length {
        <button
          type="button"
          class="plain"
          class.held={held.has(line)}
          aria-label="Line {line}"
          aria-pressed={@chosen.has(line)}
          disabled={not is_allowed(allowed, line)}
          tabindex="-1"
          on.click={press(line, event.shift)}
        >
          {line}
        </button>
      }
    </div>
    <small class="muted">
      "Type the numbers, or press them."
      <span class="wide-only">" Hold Shift for a run of lines."</span>
      if not held.is_empty() { " Underlined ones are already granted." }
    </small>
  }
}

// While what's typed doesn't make sense, nothing is chosen. The server says why if it's sent.
pub fn chosen_lines(typed: Str, length: Length) -> Lines {
  lines.read(typed, length) catch lines.Unreadable(_) { Lines {} }
}

fn is_allowed(allowed: Lines?, line: Int) -> Bool { allowed?.has(line) else true }
