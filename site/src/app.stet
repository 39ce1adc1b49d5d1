// A warranty claim on a parts distributor. The rules are in rules/, and the state is in desk.stet.
import icons { Icon }
import widgets/dialog
import widgets/menus
import widgets/tabs
import widgets/toasts
import ./desk { Screen }
import ./questions
import ./rules/drawer { Drawer, Filed }
import ./rules/examples { Example }
import ./rules/review { read_car }
import ./rules/sent { Sent }
import ./rules/state { obstacle_to_sending }
import ./rules/statement as wording { sheet_of }
import ./views/catalog { Catalog }
import ./views/claims { Claims }
import ./views/details { DetailsDialog }
import ./views/editor { Editor }
import ./views/sending { FollowUp, Locked, Sending }
import ./views/statement { Statement }

// Nothing is withdrawn or written off, and no credit note is removed, but what a question named and
// got a yes.
claim before Drawer.withdraw(_, number) {
  dialog.confirm returned true and questions.ask_to_withdraw(number) returned true
}

claim before Sent.write_off(_, amount) {
  dialog.confirm returned true and questions.ask_to_write_off(amount) returned true
}

claim before Sent.remove_note(_, number, amount) {
  dialog.confirm returned true and questions.ask_to_remove(number, amount) returned true
}

view Page() {
  var is_editing_details = false

  <header class="masthead" id="top">
    <div class="maker">
      <img src="/icon.svg" alt="" width="36" height="36"/>
      <div><h1>"Warranty claim"</h1><p>"Falkenrath Autoteile GmbH"</p></div>
    </div>
    <tabs.Tabs
      id="screens"
      class="screens"
      aria-label="Screens"
      items={Screen.all}
      selected={desk.screen}
      on.select={desk.show(value)}
    >
      view label(screen) { {screen.label} }
    </tabs.Tabs>
    <div class="commands">
      <button class="garage" on.click={@is_editing_details = true}>"Garage details"</button>
      <Starters/>
    </div>
  </header>
  if desk.has_unsaved {
    <p class="alert danger unsaved" role="alert">
      "This tab has unsaved changes, since the browser's storage is full or blocked. Once there's room, your next change here saves them."
    </p>
  }
  <main>
    if desk.are_claims_unreadable {
      <p class="alert warning">
        "The claims that were saved here couldn't be read, so this is an example."
      </p>
    }
    <tabs.Panel id="screens">
      if desk.screen == :claims {
        <Claims/>
      } else if desk.screen == :catalog {
        <Catalog car={if desk.open_form is some(form) { read_car(form) } else { none }}/>
      } else if desk.open_claim is some(filed) {
        <OpenClaim key={filed.id} filed={filed}/>
      } else {
        <div class="panel empty">
          <h2>"No claim is open"</h2>
          <p>
            "The one that was open has been deleted, or wasn't saved. Start a new one, or pick one under All claims."
          </p>
        </div>
      }
    </tabs.Panel>
  </main>
  if @is_editing_details { <DetailsDialog on.close={@is_editing_details = false}/> }
  <dialog.ConfirmDialog/>
  <toasts.ToastList/>
}

view Starters() {
  <menus.Menu class="examples" aria-label="Examples">
    view label() { "Examples" <Icon name={icons.chevron_down}/> }
    for example in Example.all {
      <menus.MenuItem on.click={desk.start(example.form())}>{example.label}</menus.MenuItem>
    }
  </menus.Menu>
  <button class="new" on.click={desk.start_blank()}><Icon name={icons.plus}/>"New claim"</button>
}

view OpenClaim(filed: Filed) {
  match filed.sent {
    none => <Unsent filed={filed}/>
    some(sent) if desk.screen == :statement => <Statement sheet={sent.sheet} stamp={sent.stamp}>
      <FollowUp sent={sent}/>
    </Statement>
    some(sent) => <Locked sent={sent}/>
  }
}

view Unsent(filed: Filed) {
  live reviewed = desk.visits.review(filed, desk.today)

  if desk.screen == :statement {
    <Statement sheet={sheet_of(filed.form, @reviewed, desk.details)}>
      <Sending obstacle={obstacle_to_sending(filed.form, @reviewed)}/>
    </Statement>
  } else {
    <Editor form={filed.form} review={@reviewed}/>
  }
}
