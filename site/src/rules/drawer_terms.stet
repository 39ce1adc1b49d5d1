// What has to stay true of the sent claims, for the claims in drawer.stet. None of this runs.
import ./drawer { Filed }
import ./numbers { Number, Numbers }
import ./visits { share_a_car, share_a_visit }

// Each sent claim has an amount due and a number that's on record. No two have the same number, the
// same visit or the same failed part.
pub spec fn is_sound(files: [Filed], numbers: Numbers) -> Bool {
  (every filed in files {
    if filed.sent is some(sent) { sent.sheet.due > 0 and numbers.has_given(sent.stamp.number) }
  })
    and every i, one in files {
      every j, other in files { i == j or not clash(one, other) }
    }
}

pub spec fn clash(one: Filed, other: Filed) -> Bool {
  overlap(one, other)
    or (one.sent is some(a) and other.sent is some(b) and a.stamp.number == b.stamp.number)
}

// Both are sent, and they have the same visit or the same failed part.
pub spec fn overlap(one: Filed, other: Filed) -> Bool {
  one.sent is not none
    and other.sent is not none
    and (share_a_visit(one, other)
      or (share_a_car(one, other) and any x in one.sent_parts() {
        any y in other.sent_parts() { x.is_same(y.failed_part()) }
      }))
}

// It overlaps none of the others, and a copy of it would be caught.
pub spec fn is_claimed_once(filed: Filed, others: [Filed]) -> Bool {
  overlap(filed, filed) and every other in others { not overlap(other, filed) }
}

pub spec fn is_sent_as(filed: Filed, number: Number) -> Bool {
  filed.sent is some(sent) and sent.stamp.number == number
}

// If the claim was sent, it's still there, with the same form, number, date, statement and parts.
pub spec fn is_kept(was: Filed, files: [Filed]) -> Bool {
  was.sent is none or any now in files { is_same_sending(was, now) }
}

spec fn is_same_sending(was: Filed, now: Filed) -> Bool {
  was.sent is some(a)
    and now.sent is some(b)
    and identical(
      (was.id, was.form, a.stamp, a.sheet, a.saved_parts()),
      (now.id, now.form, b.stamp, b.sheet, b.saved_parts()),
    )
}
