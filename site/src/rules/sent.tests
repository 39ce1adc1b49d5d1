import ./details { Details }
import ./drawer { Drawer }
import ./examples { Example }
import ./form { Form }
import ./helpers { day }
import ./numbers { Numbers }

// A repair that fails on its own day of November. A second one of a kind is refused, and so is one
// whose new part doesn't fit.
table Attempt | old_part: Str | new_part: Str {
  pump        | "WP-2041"     | "WP-2186"
  misfit      | "WP-2041"     | "WP-4415"
  thermostat  | "TH-3105"     | "TH-3220"
}

test "a part that was saved without its day of failure gets that of the accepted repair" (
  attempts: [Attempt; 4],
) {
  var form = Form { ..Example.shared_work.form(), repaired_on: day("2026-11-14") }
  form.entries = List.filled_by(attempts.size, i => Entry {
    ..form.entries[0],
    id: i + 1,
    old_part: attempts[i].old_part,
    new_part: attempts[i].new_part,
    fitted_on: day("2026-11-10"),
    fitted_km: "152,900",
    failed_on: day("2026-11-1{i}"),
  })

  var drawer = Drawer.holding(form)
  _ = drawer.send(1, day("2027-03-01"), Numbers(), Details {})
  expect (drawer.files[0].sent is none) == attempts.all(attempt => attempt == :misfit)
  sent = drawer.files[0].sent else return
  undated = sent.parts.map(part => SentPart { ..part, failed_on: none })
  expect Sent { ..sent, parts: undated }.sent_parts(form.entries) == sent.parts
}
