// Marking a claim as sent, and what's shown with it from then on.
import icons { Icon }
import ../desk
import ../rules/sent { Obstacle, Sent }
import ../rules/words
import ./credit_notes { CreditNotes, NewNote }
import ./prose { Prose }

pub view Sending(obstacle: Obstacle?) {
  <section class="panel sending" aria-label="Sending">
    if obstacle is some(it) {
      <p class="muted">{it.reason}</p>
    } else {
      <p class="muted">
        "This gives the claim its number and locks it. The page transmits nothing, so print or copy it afterward."
      </p>
      <button on.click={desk.send()}><Icon name={icons.send}/>"Mark as sent"</button>
    }
  </section>
}

fn title(sent: Sent) -> Text {
  "Sent as {sent.stamp.number.label()} on {words.date(sent.stamp.sent_on)}"
}

pub view FollowUp(sent: Sent) {
  <section class="panel follow-up" aria-label="Since sending">
    <header>
      <h2><Prose text={title(sent)}/></h2>
      if sent.can_be_withdrawn() {
        <button class="end" on.click={desk.withdraw(sent.stamp.number)}>"Withdraw…"</button>
      }
    </header>
    <dl class="stats">
      <div><dt>"Credited"</dt><dd>{words.euros(sent.credited())}</dd></div>
      <div><dt>"Outstanding"</dt><dd>{words.euros(sent.outstanding())}</dd></div>
    </dl>
    if not sent.notes.is_empty() { <CreditNotes sent={sent}/> }
    if sent.outstanding() > 0 { <NewNote key={sent.stamp.number.label()} sent={sent}/> }
  </section>
}

// This takes the form's place, since the form works its figures out from today's catalog.
pub view Locked(sent: Sent) {
  <div class="panel empty locked">
    <h2><Prose text={title(sent)}/></h2>
    <p>"This claim for {words.euros(sent.sheet.due)} can't be changed unless it's withdrawn."</p>
    <button class="primary" on.click={desk.show(:statement)}>
      "See the statement" <Icon name={icons.arrow_right}/>
    </button>
  </div>
}
