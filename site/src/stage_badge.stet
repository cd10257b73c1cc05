// Where a request stands, in a word or two.
import ../../src/requests { Stage }

pub table stage_label(stage: Stage) -> Str {
  :with_editor     => "With the editor"
  :with_poet       => "With the poet"
  :on_offer        => "On offer"
  :granted         => "Granted"
  :granted_in_part => "Granted in part"
  :declined        => "Declined"
  :withdrawn       => "Withdrawn"
}

table tone(stage: Stage) -> Literal {
  :with_editor                 => "primary"
  :with_poet                   => "warning"
  :granted or :granted_in_part => "success"
  :on_offer                    => "hue-2"
  :declined                    => "danger"
  :withdrawn                   => "muted"
}

pub fn is_waiting(stage: Stage) -> Bool { stage is :with_editor | :with_poet }

pub view StageBadge(stage: Stage) {
  <span class="badge {tone(stage)}">{stage_label(stage)}</span>
}
