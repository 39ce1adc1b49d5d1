// The fields of the claim form, a credit note and the garage's details, each with its label and
// whatever is wrong with it.
import time { Date }
import ../rules/gaps { Field, Gap }

// Only a repair's fields have an entry's id, since a claim can have several. All others have 0.
pub fn field_id(field: Field, entry_id: Int = 0) -> HtmlName { "field-{field.name}-{entry_id}" }

pub fn mistake_in(field: Field, gaps: [Gap]) -> Text? {
  try (try gaps.first_where(gap => gap.field == field)).mistake
}

pub view Labeled(field: Field, gaps: [Gap], entry_id: Int = 0, hint: Str = "", children: view()) {
  <div class="field">
    <label for={field_id(field, entry_id)}>{field.label}</label>
    children()
    if mistake_in(field, gaps) is some(mistake) {
      <small class="mistake" role="alert">{mistake}</small>
    } else if not hint.is_empty() {
      <small>{hint}</small>
    }
  </div>
}

pub view TextField(
  field: Field,
  gaps: [Gap],
  entry_id: Int = 0,
  text: Str,
  unit: Str = "",
  hint: Str = "",
  on.type: Text,
  ...input,
) {
  <Labeled field={field} gaps={gaps} entry_id={entry_id} hint={hint}>
    <div class="with-unit">
      <input
        id={field_id(field, entry_id)}
        aria-label={field.label}
        autocomplete="off"
        aria-invalid={mistake_in(field, gaps) is not none}
        value={text}
        on.input={on.type(value)}
        ...
      />
      if not unit.is_empty() { <span>{unit}</span> }
    </div>
  </Labeled>
}

pub view DateField(field: Field, gaps: [Gap], entry_id: Int = 0, date: Date?, on.pick: Date?) {
  // The field is tied to a var, which is none while the text isn't a date. A handler that names
  // `value` isn't run then, and the caller would keep whichever date the typing last passed
  // through.
  var entered = date

  task follow_the_caller {
    restart on date

    @entered = date
  }

  <Labeled field={field} gaps={gaps} entry_id={entry_id}>
    <input
      type="date"
      id={field_id(field, entry_id)}
      aria-label={field.label}
      max="9999-12-31"
      aria-invalid={mistake_in(field, gaps) is not none}
      value={edit @entered}
      on.input={on.pick(@entered)}
    />
  </Labeled>
}
