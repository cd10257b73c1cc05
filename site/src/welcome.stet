// What a visitor sees at any address.
import ../../share/coverage { Coverage }
import ../../share/lines { Lines }
import ./coverage_bar { CoverageFigure }
import ./layout { Brand }
import ./sign_in { SignInForm }

pub view Welcome() {
  <main class="welcome">
    <div class="stack">
      <Brand/>
      <h1>"May we have a few lines?"</h1>
      <p>
        "Ask the press to reprint lines of a poem in your anthology, course or book. The editor can grant a short passage, and anything longer goes to the poet."
      </p>
      <CoverageFigure coverage={sample_sonnet()}/>
    </div>
    <SignInForm/>
  </main>
}

fn sample_sonnet() -> Coverage {
  Coverage {
    length: 14,
    free_lines: 4,
    held: Lines.of(Set.of([1, 2])),
    asked: Lines.of(Set.of([13, 14])),
  }
}
