// Tells an editor why they may decline a request that's with the poet.
import ../../src/state { Stall }

pub fn stall_text(stall: Stall) -> Text {
  "{reason(stall)}, so you may decline in the poet's place."
}

table reason(stall: Stall) -> Str {
  :poet_disabled    => "The poet's account is disabled"
  :no_longer_a_poet => "The poem's author is no longer one of the press's poets"
  :sixty_days       => "This request was made at least 60 days ago"
}
