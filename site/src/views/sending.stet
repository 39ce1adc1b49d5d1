// Marking a claim as sent, and what's shown with it from then on.
import icons { Icon }
import ../desk
import ../rules/sent { Sent }
import ../rules/state { Obstacle, state_of_sent }
import ../rules/words
import ./credit_notes { CreditNotes, NewNote }
import ./prose { Prose }
import ./state_badge { StateBadge }

pub view Sending(obstacle: Obstacle?) {
  <section class="panel sending" aria-label="Sending">
    if obstacle is some(it) {
      <p class="muted">{it.reason}</p>
    } else {
      <p class="muted">
        "This gives the claim its number and locks it. The page transmits nothing, so print or copy it afterward."
      </p>
      <button on.click={desk.send()}><Icon name={icons.send}/>"Mark as sent"</button>
    }
  </section>
}

fn title(sent: Sent) -> Text {
  "Sent as {sent.stamp.number.label()} on {words.date(sent.stamp.sent_on)}"
}

pub view FollowUp(sent: Sent) {
  <section class="panel follow-up" aria-label="Since sending">
    <header>
      <h2><Prose text={title(sent)}/></h2>
      <StateBadge state={state_of_sent(sent, desk.today)}/>
      <Actions sent={sent}/>
    </header>
    <dl class="stats">
      <div><dt>"Credited"</dt><dd>{words.euros(sent.credited())}</dd></div>
      <div><dt>"Written off"</dt><dd>{words.euros(sent.written_off)}</dd></div>
      <div><dt>"Outstanding"</dt><dd>{words.euros(sent.outstanding())}</dd></div>
    </dl>
    if not sent.notes.is_empty() { <CreditNotes sent={sent}/> }
    if sent.outstanding() > 0 { <NewNote key={sent.stamp.number.label()} sent={sent}/> }
  </section>
}

view Actions(sent: Sent) {
  live number = sent.stamp.number

  <div class="actions">
    if sent.can_be_withdrawn() {
      <button on.click={desk.withdraw(@number)}>"Withdraw…"</button>
    }
    if sent.written_off > 0 {
      <button on.click={desk.take_back_write_off(@number)}>"Take back the write-off"</button>
    }
    if sent.outstanding() > 0 {
      <button on.click={desk.write_off(@number, sent.outstanding())}>"Write off the rest"</button>
    }
  </div>
}

// This takes the form's place, since the form works its figures out from today's catalog.
pub view Locked(sent: Sent) {
  <div class="panel empty locked">
    <h2><Prose text={title(sent)}/></h2>
    <p>"This claim for {words.euros(sent.sheet.due)} can't be changed unless it's withdrawn."</p>
    <button class="primary" on.click={desk.show(:statement)}>
      "See the statement" <Icon name={icons.arrow_right}/>
    </button>
  </div>
}
