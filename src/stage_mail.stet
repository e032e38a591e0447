// Emails a grower when one of their fields reaches a new stage.
import json { Json }
import smtp
import time { Date }
import server/jobs
import server/saved_state { Tx }
import ./field_mail { Notice, heading, in_words, queue, stage_line }
import ./heat { DegreeDays }
import ./state { Field, State }

// A field's move from one count of stages to a higher one.
data Advance {
  field: Text,
  from: Size,
  to: Size,
  total: DegreeDays,
  estimated_days: Int,
  reached_on: List<Date> = [],  // for each of those stages, unless an older release queued it
  planted_on: Date? = none,     // none if an older release queued it
}

Advance is Json { is_saved = true }

data Advances {}

Advances is jobs.Queue {
  name = "stage_mail"
  Value = Advance
}

pub fn send_queued(sender: smtp.Address) { field_mail.send_queued(Advances {}, sender) }

// Queues an email for each field that a change has advanced. It's saved with that change, so a
// crash can't lose it.
pub fn queue_for_change(before: State, after: State, edit tx: Tx) {
  // No advance goes untold, and nobody is told of anything else.
  claim every id: Text {
    if has_advanced(before, after, id) {
      any queue<Advance>(_, _, _, advance) returned _ { advance.field == id }
    }
  }

  claim before queue<Advance>(_, _, grower, advance) { is_news(before, after, grower, advance) }

  ids = advanced_fields(before, after).keys()
  reached = after.reached_dates_of(ids)
  for id in ids {
    Field { grower, crop, .. } = after.field(id)
    from = stages_reached(before, id)
    dates = reached.get(id) else panic("it's one of the ids")
    queue(Advances {}, edit tx, grower, Advance {
      field: id,
      from,
      to: crop.stages_reached,
      total: crop.total,
      estimated_days: crop.estimated_days,
      reached_on: dates[from..crop.stages_reached],
      planted_on: crop.planted_on,
    })
  }
}

fn advanced_fields(before: State, after: State) -> Set<Text> {
  claim every id: Text {
    if has_advanced(before, after, id) { result.has(id) }
  }

  claim are_in_later_stages(before, after, result)

  var found = Set<Text>()
  _ = after.fields.all_changes(before.fields, (id, _, _) => {
    invariant are_in_later_stages(before, after, found)

    if stages_reached(after, id) > stages_reached(before, id) { found.add(id) }
    true
  })

  // A proof only knows that `all_changes` visits every row if its closure edits nothing.
  has_all = after.fields.all_changes(before.fields, (id, was, now) => {
    (now?.crop.stages_reached else 0) <= (was?.crop.stages_reached else 0) or found.has(id)
  })

  if not has_all { panic("each changed field was visited") }
  found
}

// A field that isn't there has reached none.
fn stages_reached(state: State, id: Str) -> Size {
  state.fields.read(id, field => field.crop.stages_reached) else 0
}

Advance is Notice {
  fn field_id(self) -> Text {
    claim result == @field

    @field
  }

  fn is_overtaken(self, _field: Field) -> Bool {
    claim not result

    false
  }

  fn wording(self, field: Field) -> (Text, Text) {
    stages = field.crop.variety.stages[@from..@to]
    latest = stages.last() else panic("an advance has at least one stage")

    var text = "{heading(field, @planted_on)} has reached:\n\n"
    for i, stage in stages { text.add(stage_line(stage, "on", @reached_on.get(i))) }

    text.add("\nIts total came to {in_words(@total)}.\n")
    if @estimated_days > 0 {
      days = @estimated_days.with_noun("day", "days")
      text.add("That includes {days} estimated from a neighbouring station.\n")
    }

    ("{field.name} has reached {latest.name}", text)
  }
}

// ## Terms for the claims

// The first part says that both states are from one change, which `add_to_change` proves.
spec fn has_advanced(before: State, after: State, id: Str) -> Bool {
  after.fields.has_same_origin(before.fields)
    and after.fields.row(id) is some(field)
    and field.crop.stages_reached > (before.fields.row(id)?.crop.stages_reached else 0)
}

// Whether a change has made just this advance, in one of this grower's fields.
spec fn is_news(before: State, after: State, grower: Str, advance: Advance) -> Bool {
  after.fields.row(advance.field) is some(field)
    and grower == field.grower
    and advance.from == (before.fields.row(advance.field)?.crop.stages_reached else 0)
    and advance.from < advance.to
    and advance.to == field.crop.stages_reached
    and advance.total == field.crop.total
    and advance.estimated_days == field.crop.estimated_days
    and advance.planted_on == field.crop.planted_on
}

spec fn are_in_later_stages(before: State, after: State, ids: Set<Text>) -> Bool {
  every id: Text {
    if ids.has(id) {
      after.fields.row(id) is some(field)
        and field.crop.stages_reached > (before.fields.row(id)?.crop.stages_reached else 0)
    }
  }
}
