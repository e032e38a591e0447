// The rules that every change has to follow. A change that breaks one saves nothing. Where a rule
// has a `proved require`, it's also proved that no route or job can break it.
part of state

// ## Days and holds

inline fn check_day_rules(before: State, after: State, edit tx: Tx) {
  days_stay = tx.keeps_rule(
    "no day is lost, and no estimate replaces a reading",
    after.days.all_changes(before.days, (_, was, now) => may_replace_day(was, now)),
  )
  proved require days_stay

  tx.guard_rule(
    "no day is first estimated before its deadline",
    after.days.all_changes(before.days, ((_, date), was, now) => {
      not is_first_estimate(was, now) or dates.deadline(date) <= tx.now
    }),
  )

  tx.guard_rule(
    "a hold that ends within a day is never cut short",
    after.holds.all_changes(before.holds, (_, was, now) => may_replace_hold(was, now, tx.now)),
  )
}

fn may_replace_day(old_day: Day?, new_day: Day?) -> Bool {
  match (old_day, new_day) {
    (none, _) => true
    (some(_), none) => false
    (some(was), some(now)) => was.is_estimated() or not now.is_estimated()
  }
}

fn is_first_estimate(old_day: Day?, new_day: Day?) -> Bool {
  old_day is none and new_day is some(day) and day.is_estimated()
}

fn may_replace_hold(old_hold: Hold?, new_hold: Hold?, at: Moment) -> Bool {
  match (old_hold, new_hold) {
    (none, _) => true
    (some(was), none) => was.ends_at <= at
    (some(was), some(now)) => was.ends_at <= now.ends_at or was.ends_at > at + longest_backlog_wait
  }
}

// ## Fields

inline fn check_field_rules(before: State, after: State, edit tx: Tx) {
  stages_stay = tx.keeps_rule(
    "a crop's stage never moves backwards",
    all_edited_fields(
      before,
      after,
      (was, now) => now.crop.stages_reached >= was.crop.stages_reached,
    ),
  )
  proved require stages_stay

  identities_stay = tx.keeps_rule(
    "a field's grower, station and variety never change",
    all_edited_fields(before, after, (was, now) => was.is_same_field(now)),
  )
  proved require identities_stay

  only_growers_plant = tx.keeps_rule(
    "only its grower adds a field, sets its planting date or removes it",
    only_grower_changes(before, after, tx.user_id, field => field.crop.planted_on),
  )
  proved require only_growers_plant

  tx.guard_rule(
    "only its grower sets a field's warn_days",
    only_grower_changes(before, after, tx.user_id, field => field.warn_days),
  )

  tx.guard_rule(
    "no warning is forgotten, or raised for a stage that's entered",
    after.fields.all_changes(before.fields, (_, was, now) => may_replace_warnings(was, now)),
  )
}

// Whether `rule` is true of each field that was edited. It isn't asked of one that's added or
// removed.
inline fn all_edited_fields(before: State, after: State, rule: fn(Field, Field) -> Bool) -> Bool {
  after.fields.all_changes(before.fields, (_, old_field, new_field) => {
    match (old_field, new_field) {
      (some(was), some(now)) => rule(was, now)
      else => true
    }
  })
}

// Whether the user is the grower of each field that was added or removed, or whose `setting`
// changed.
inline fn only_grower_changes<T: Plain + Equal>(
  before: State,
  after: State,
  user: Str,
  setting: fn(Field) -> T,
) -> Bool {
  after.fields.all_changes(before.fields, (_, old_field, new_field) => {
    match (old_field, new_field) {
      (some(was), some(now)) => setting(was) == setting(now) or was.grower == user
      (some(field), none) | (none, some(field)) => field.grower == user
      (none, none) => true
    }
  })
}

fn may_replace_warnings(old_field: Field?, new_field: Field?) -> Bool {
  now = new_field else return true
  earlier = old_field?.warned else []
  earlier.all(stage => now.warned.has(stage))
    and now.warned.all(stage => earlier.has(stage) or stage >= now.crop.stages_reached)
}

// ## Quotas

const max_varieties = 1_000
const max_stations = 500
const max_fields = 10_000
const max_fields_per_grower = 500

inline fn check_quotas(after: State, edit tx: Tx) {
  tx.guard_rule(
    "varieties are within their quota",
    after.varieties.size() <= max_varieties,
    message: "There are too many varieties.",
  )

  tx.guard_rule(
    "stations are within their quota",
    after.stations.size() <= max_stations,
    message: "There are too many stations.",
  )

  tx.guard_rule(
    "fields are within their quotas",
    after.fields.size() <= max_fields
      and after.fields.count_by(it => it.grower, tx.user_id) <= max_fields_per_grower,
    message: "There are too many fields.",
  )
}
