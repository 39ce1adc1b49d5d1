// What the claim comes to so far, and what it still needs. It stays beside the form.
import ../desk
import ../rules/form { Form }
import ../rules/reasons { reductions }
import ../rules/gaps { Gap }
import ../rules/review { Review }
import ../rules/settlement { Figures }
import ../rules/words
import ./cuts { Cuts }
import ./field { field_id }

pub view Summary(form: Form, review: Review, children: view()) {
  live total = review.settlement.total()

  <aside id="summary" aria-label="Summary">
    <div class="top">
      <p class="eyebrow">
        if review.is_complete() { "Falkenrath pays" } else { "So far, Falkenrath pays" }
      </p>
      <p class="paid" role="status">{words.euros(@total.due())}</p>
      <p class="asked">"of {words.euros(@total.asked())} claimed"</p>
      <TimeBar total={@total}/>
      <dl>
        <div><dt>"Time booked"</dt><dd>{words.hours(@total.booked)}</dd></div>
        <div><dt>"Time allowed"</dt><dd>{words.hours(@total.allowed)}</dd></div>
        <div><dt>"Parts paid"</dt><dd>{words.euros(@total.parts_due)}</dd></div>
      </dl>
    </div>
    <div class="rest">
      if not review.is_complete() { <ToDo form={form} review={review}/> }
      cuts = reductions(review.settlement)
      if not cuts.is_empty() {
        <h2 class="eyebrow">"Reductions"</h2>
        <Cuts cuts={cuts}/>
      } else if review.is_complete() {
        <p class="success">"There are no reductions. The claim is paid in full."</p>
      }
    </div>
    <footer>children()</footer>
  </aside>
}

// The booked time, divided into what's allowed and each kind of cut.
view TimeBar(total: Figures) {
  <div class="bar" aria-hidden="true">
    if total.allowed > 0 {
      <span class="allowed" style.flex-grow={total.allowed}></span>
    }
    if total.over_standard > 0 {
      <span class="over_standard" style.flex-grow={total.over_standard}></span>
    }
    if total.shared > 0 {
      <span class="shared" style.flex-grow={total.shared}></span>
    }
    if total.refused > 0 {
      <span class="refused" style.flex-grow={total.refused}></span>
    }
  </div>
}

view ToDo(form: Form, review: Review) {
  <h2 class="eyebrow">"Still needed"</h2>
  <ul class="to-do">
    if review.earlier_claim is some(id) and desk.is_sent(id) {
      <li>"Withdraw the visit's sent claim, and put all its repairs on one claim"</li>
    } else if review.earlier_claim is not none {
      <li>"Enter these repairs on the visit's first claim"</li>
    }
    <Gaps title="Vehicle and visit" gaps={review.gaps} entry_id={0}/>
    for index, entry in form.entries {
      <Gaps title="Repair {index + 1}" gaps={review.entry_gaps[index]} entry_id={entry.id}/>
    }
    if form.entries.is_empty() { <li>"At least one repair"</li> }
  </ul>
}

view Gaps(title: Str, gaps: [Gap], entry_id: Int) {
  if gaps.is_empty() { return }
  <li>
    <strong>{title}</strong>
    for gap in gaps key gap.field {
      <button
        class="small"
        class.danger={gap.mistake is not none}
        aria-label="Go to {gap.field.label}, in {title}"
        on.click={Window.focus(field_id(gap.field, entry_id))}
      >
        {gap.field.label}
      </button>
    }
  </li>
}
