// Only its grower can see a field.
part of state

// Another grower's field gets 404, as if it didn't exist.
pub fn State.field_of(self, grower: Str, id: Str) -> Field {
  claim succeeds == (@fields.row(id)?.grower == grower)
  claim if succeeds { result.grower == grower and @fields.row(id) == result }

  field = error.found(@fields.get(id))
  if field.grower != grower { fail error.not_found() }
  field
}

// ## The proof
// What a grower is told about a field doesn't depend on other growers' fields. Nothing calls this
// code.

type Outcome = found(Field) | refused(error.Error)

fn State.outcome_of(self, grower: Str, id: Str) -> Outcome {
  :found(@field_of(grower, id) catch refusal { return :refused(refusal) })
}

// Adding, editing or removing someone else's field makes no difference to the field or the refusal
// that a grower gets for any id. `fails nothing` makes sure that refusals are compared too.
pub fn other_fields_are_hidden(
  edit state: State,
  grower: Str,
  asked_id: Str,
  other_id: Str,
  replacement: Field?,
) -> ProofOnly<Bool> fails nothing {
  claim result

  if state.fields.get(other_id)?.grower == grower or replacement?.grower == grower {
    return proof_only(true)
  }

  before = state.outcome_of(grower, asked_id)
  match replacement {
    some(field) => state.fields.put(other_id, field)
    none => state.fields.remove(other_id)
  }

  after = state.outcome_of(grower, asked_id)
  proof_only(identical(before, after))
}
