// Emails a grower when a stage is expected within the days of notice that they've asked for.
import json { Json }
import smtp
import time { Date }
import server/jobs
import server/saved_state { Tx }
import ./field_mail { Notice, heading, in_words, queue, stage_line }
import ./heat { DegreeDays }
import ./state { DueStage, Field, State }

// The stages of one field that fell due together.
data Warning {
  field: Text,
  stages: List<DueStage>,
  total: DegreeDays,
  estimated_days: Int,
  unmeasured_days: Int,
  planted_on: Date? = none,  // none if an older release queued it
}

Warning is Json { is_saved = true }

data Warnings {}

Warnings is jobs.Queue {
  name = "warning_mail"
  Value = Warning
}

pub fn send_queued(sender: smtp.Address) { field_mail.send_queued(Warnings {}, sender) }

// Checks the fields at each station whose days a change has edited.
pub fn warn_for_change(before: State, edit after: State, edit tx: Tx) {
  claim after.only_adds_warnings(old after)

  for id in after.fields_to_check(before) { warn_if_due(edit after, edit tx, id) }
}

// Queues one email for all of a field's stages that are due a warning. Call it only once the rest
// of the change is made.
pub fn warn_if_due(edit state: State, edit tx: Tx, id: Str) {
  claim state.only_adds_warnings(old state)
  claim queue.calls.size <= 1
  claim if queue returned _ {
    any queue<Warning>(_, _, _, warning) returned _ {
      warning.field == id
        and every (stage, _) in warning.stages { state.is_first_warning(old state, id, stage) }
    }
  }

  stages = state.take_due_stages(id, time.date(tx.now))
  if stages.is_empty() { return }

  field = state.field(id)
  queue(Warnings {}, edit tx, field.grower, Warning {
    field: id,
    stages,
    total: field.crop.total,
    estimated_days: field.crop.estimated_days,
    unmeasured_days: state.unmeasured_days(field, tx.now),
    planted_on: field.crop.planted_on,
  })
}

Warning is Notice {
  fn field_id(self) -> Text {
    claim result == @field

    @field
  }

  fn is_overtaken(self, field: Field) -> Bool {
    claim result == every (stage, _) in @stages { stage < field.crop.stages_reached }

    @stages.all(((stage, _)) => stage < field.crop.stages_reached)
  }

  fn wording(self, field: Field) -> (Text, Text) {
    stages = field.crop.variety.stages
    (first, _) = @stages.first() else panic("a warning has at least one stage")

    var text = "{heading(field, @planted_on)} is nearing:\n\n"
    for (number, date) in @stages { text.add(stage_line(stages[number], "expected on", date)) }

    estimated = @estimated_days.with_noun("estimated day", "estimated days")
    unmeasured = @unmeasured_days.with_noun("unmeasured day", "unmeasured days")
    text.add("\nIts total came to {in_words(@total)}, with {estimated} and {unmeasured}.\n")
    text.add("This is a forecast from the last week's heat.\n")

    ("{field.name} is nearing {stages[first].name}", text)
  }
}
