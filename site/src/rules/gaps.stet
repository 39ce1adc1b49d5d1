// The fields of the claim form, a credit note and the garage's details, and how one is marked.

pub table Field   | label: Str {
  garage          | "Garage"
  repaired_on     | "Repair date"
  plate           | "Registration"
  model           | "Model"
  engine          | "Engine"
  built_on        | "Build date"
  old_part        | "Failed part"
  new_part        | "New part"
  fitted_on       | "Fitted on"
  fitted_km       | "Mileage at fitting"
  failed_on       | "Failed on"
  failed_km       | "Mileage at failure"
  minutes         | "Time booked"
  note_number     | "Credit note number"
  note_date       | "Credit note date"
  note_amount     | "Amount before VAT"
  customer_number | "Customer number"
  iban            | "IBAN"
}

// A field that holds something up. It's either blank, or has the mistake that's described. Only
// `check` makes one.
pub type Gap { pub readonly field: Field, pub readonly mistake: Text? }

// Marks a field if it's blank, or else with the first of its mistakes. The list has one gap at
// most.
pub fn check(field: Field, is_blank: Bool = false, mistakes: [Text?] = []) -> List<Gap> {
  claim result.is_empty() == (not is_blank and every mistake in mistakes { mistake is none })
  claim every gap in result { gap.field == field and (gap.mistake is none) == is_blank }

  if is_blank { return [Gap { field, mistake: none }] }
  mistake = mistakes.first_where(it => it is not none) else return []
  [Gap { field, mistake }]
}

// A mistake for `check`, if it applies.
pub fn when(applies: Bool, mistake: Str) -> Text? {
  if applies { Text(mistake) } else { none }
}
