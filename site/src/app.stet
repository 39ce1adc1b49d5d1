// A warranty claim on a parts distributor. The rules are in rules/, and the state is in desk.stet.
import widgets/toasts
import ./desk
import ./rules/review { review }
import ./views/editor { Editor }

view Page() {
  <header class="masthead">
    <div class="maker">
      <img src="/icon.svg" alt="" width="36" height="36"/>
      <div><h1>"Warranty claim"</h1><p>"Falkenrath Autoteile GmbH"</p></div>
    </div>
  </header>
  <main>
    if desk.open_form is some(form) {
      <Editor key={desk.open_id} form={form} review={review(form, desk.today)}/>
    }
  </main>
  <toasts.ToastList/>
}
