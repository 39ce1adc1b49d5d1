// A warranty claim on a parts distributor. The rules are in rules/, and the state is in desk.stet.
import widgets/tabs
import widgets/toasts
import ./desk { Screen }
import ./rules/form { Form }
import ./rules/review { review }
import ./views/editor { Editor }
import ./views/statement { Statement }

view Page() {
  <header class="masthead" id="top">
    <div class="maker">
      <img src="/icon.svg" alt="" width="36" height="36"/>
      <div><h1>"Warranty claim"</h1><p>"Falkenrath Autoteile GmbH"</p></div>
    </div>
    <tabs.Tabs
      id="screens"
      class="screens"
      aria-label="Screens"
      items={Screen.all}
      selected={desk.screen}
      on.select={desk.show(value)}
    >
      view label(screen) { {screen.label} }
    </tabs.Tabs>
  </header>
  <main>
    <tabs.Panel id="screens">
      if desk.open_form is some(form) { <OpenClaim key={desk.open_id} form={form}/> }
    </tabs.Panel>
  </main>
  <toasts.ToastList/>
}

view OpenClaim(form: Form) {
  live reviewed = review(form, desk.today)

  if desk.screen == :statement {
    <Statement form={form} review={@reviewed}/>
  } else {
    <Editor form={form} review={@reviewed}/>
  }
}
