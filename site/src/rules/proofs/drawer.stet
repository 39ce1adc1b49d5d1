// Why sending a claim keeps the drawer's claims true.
part of drawer

// A claim that can be sent has been compared with each sent one by its review. So once it's sent
// with the parts that were accepted, it has no visit or failed part in common with any of them.
proof fn overlaps_no_sent_claim(files: [Filed], filed: Filed, sent: Sent, today: Date) {
  spec rulings = Visits(files).review(filed, today).settlement.rulings
  spec now = Filed { ..filed, sent }

  require filed.sent is none and can_be_sent(filed, files, today)
  require filed.form.repaired_on is some(repaired_on)
    and are_accepted(sent.saved_parts(), rulings, sent.stamp.number, repaired_on)

  claim every other in files { not overlap(other, now) }
  claim every other in files { not overlap(now, other) }
  claim overlap(now, now)

  a_part_is_paid_once(files, filed, today)
  prove now.sent_parts() == sent.saved_parts()
  prove every other in files { other.sent is none or not share_a_visit(other, now) }
  prove every ruling in rulings {
    if ruling is :accepted(repair) {
      every other in files { not has_sent(other, repair, filed) }
    }
  }
}
