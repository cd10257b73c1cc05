// Where a request stands, in a word or two.
import ../../src/requests { Stage }
import ../../src/state { Stall }

pub table stage_label(stage: Stage) -> Str {
  :with_editor     => "With the editor"
  :with_poet       => "With the poet"
  :on_offer        => "On offer"
  :granted         => "Granted"
  :granted_in_part => "Granted in part"
  :declined        => "Declined"
  :withdrawn       => "Withdrawn"
}

table tone(stage: Stage) -> Literal {
  :with_editor                 => "primary"
  :with_poet                   => "warning"
  :granted or :granted_in_part => "success"
  :on_offer                    => "hue-2"
  :declined                    => "danger"
  :withdrawn                   => "muted"
}

pub table stall_reason(stall: Stall) -> Str {
  :poet_disabled    => "The poet's account is disabled"
  :no_longer_a_poet => "The poem's author is no longer one of the press's poets"
  :sixty_days       => "This request was made at least 60 days ago"
}

pub fn is_waiting(stage: Stage) -> Bool { stage is :with_editor | :with_poet }

pub view StageBadge(stage: Stage) {
  <span class="badge {tone(stage)}">{stage_label(stage)}</span>
}
