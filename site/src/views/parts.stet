// The part that failed, and the one that was put in its place.
import widgets/combobox { Combobox }
import ../desk
import ../rules/cars { Car }
import ../rules/catalog { find_part, search }
import ../rules/form { Entry }
import ../rules/gaps { Field, Gap }
import ./field { Labeled, field_id, mistake_in }
import ./lineage { Lineage }

pub view Parts(entry: Entry, gaps: [Gap], car: Car?) {
  <PartFields entry={entry} gaps={gaps}/>
  if find_part(entry.old_part) is some(failed) and car is some(known_car) {
    <Lineage
      failed={failed}
      chosen={find_part(entry.new_part)}
      car={known_car}
      entry_id={entry.id}
      on.choose={desk.change_entry(entry.id, it => it.new_part = value.number)}
    />
  }
}

view PartFields(entry: Entry, gaps: [Gap]) {
  <div class="fields">
    <PartField
      field={:old_part}
      entry_id={entry.id}
      gaps={gaps}
      text={entry.old_part}
      on.type={desk.change_entry(entry.id, it => it.old_part = copy value)}
    />
    <PartField
      field={:new_part}
      entry_id={entry.id}
      gaps={gaps}
      text={entry.new_part}
      on.type={desk.change_entry(entry.id, it => it.new_part = copy value)}
    />
    <label>
      "Fault (optional)"
      <input
        value={entry.fault}
        on.input={desk.change_entry(entry.id, it => it.fault = copy value)}
      />
    </label>
  </div>
}

view PartField(field: Field, entry_id: Int, gaps: [Gap], text: Str, on.type: Text) {
  var has_focus = false
  live options = search(text)

  // A number that's still being typed isn't a mistake yet.
  live shown_gaps = if @has_focus and find_part(text) is none and not @options.is_empty() {
    []
  } else {
    gaps.list()
  }

  <Labeled field={field} gaps={@shown_gaps} entry_id={entry_id}>
    <Combobox
      id={field_id(field, entry_id)}
      class="code"
      placeholder="Number or name"
      spellcheck="false"
      aria-invalid={mistake_in(field, @shown_gaps) is not none}
      text={text}
      options={@options}
      mode={:auto_highlight}
      no_options=""
      on.input={on.type(value)}
      on.pick={on.type(value.number)}
      on.focusin={@has_focus = true}
      on.focusout={@has_focus = false}
    >
      view row(part) {
        <span class="option">
          <span class="code">{part.number}</span><small>{part.kind.label}</small>
        </span>
      }
    </Combobox>
  </Labeled>
}
