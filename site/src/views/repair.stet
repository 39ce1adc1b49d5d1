// One repair: its parts, its time on the car, and the work that was done.
import icons { Icon }
import widgets/combobox { Combobox }
import ../desk
import ../rules/catalog { Kind, find_part, search }
import ../rules/form { Entry }
import ../rules/reasons { why_refused }
import ../rules/review { Field, Gap, Review, read_life }
import ../rules/ruling { Ruling }
import ./cover_chart { CoverChart }
import ./field { DateField, Labeled, TextField, field_id, mistake_in }
import ./lineage { Lineage }
import ./work { Work }

pub view RepairPanel(entry: Entry, index: Size, review: Review) {
  live kind = find_part(entry.old_part)?.kind
  live gaps = review.entry_gaps[index]

  <section class="panel repair" id="repair-{index + 1}" aria-label="Repair {index + 1}">
    <header>
      <span class="tile"><Icon name={icon_for(@kind)}/></span>
      <div>
        <p class="eyebrow">"Repair {index + 1}"</p><h2>{@kind?.label else "Which part failed?"}</h2>
      </div>
      <RulingBadge ruling={review.settlement.rulings[index]}/>
      <button
        class="ghost icon"
        aria-label="Remove repair {index + 1}"
        on.click={desk.remove_entry(entry.id)}
      >
        <Icon name={icons.trash_2}/>
      </button>
    </header>
    <div class="parts">
      <Parts entry={entry} gaps={@gaps}/>
      if find_part(entry.old_part) is some(failed) and review.car is some(car) {
        <Lineage
          failed={failed}
          chosen={find_part(entry.new_part)}
          car={car}
          entry_id={entry.id}
          on.choose={desk.change_entry(entry.id, it => it.new_part = value.number)}
        />
      }
    </div>
    <div class="part beside">
      <div class="parts">
        <h3>"The failed part's time on the car"</h3>
        <LifeFields entry={entry} gaps={@gaps}/>
      </div>
      if @kind is some(known) and read_life(entry) is some(life) {
        <CoverChart kind={known} life={life}/>
      } else {
        <p class="no-chart muted">
          "Give the failed part, both dates and both mileages to see where its cover ends."
        </p>
      }
    </div>
    <div class="part">
      <h3>"Work done"</h3>
      <Work entry={entry} gaps={@gaps} kind={@kind} car={review.car}/>
    </div>
    // This comes last, so that no field moves under the pointer when it appears.
    if review.settlement.rulings[index] is :refused(repair, refusals) {
      <div class="alert danger refusal">
        <div>
          for refusal in refusals { <p>{why_refused(repair, refusal)}</p> }
        </div>
      </div>
    }
  </section>
}

fn icon_for(kind: Kind?) -> icons.Drawing {
  match kind else return icons.wrench {
    :water_pump => icons.fan
    :thermostat => icons.thermometer
    :timing_belt => icons.cog
    :drive_belt => icons.infinity
    :alternator => icons.zap
    :radiator => icons.heater
  }
}

view RulingBadge(ruling: Ruling) {
  match ruling {
    :incomplete => <span class="badge ruling">"Incomplete"</span>
    :accepted(_) => <span class="badge ruling success">"Accepted"</span>
    :refused(_, _) => <span class="badge ruling danger">"Refused"</span>
  }
}

view Parts(entry: Entry, gaps: [Gap]) {
  <div class="fields three">
    <PartField
      field={:old_part}
      entry_id={entry.id}
      gaps={gaps}
      text={entry.old_part}
      on.type={desk.change_entry(entry.id, it => it.old_part = copy value)}
    />
    <PartField
      field={:new_part}
      entry_id={entry.id}
      gaps={gaps}
      text={entry.new_part}
      on.type={desk.change_entry(entry.id, it => it.new_part = copy value)}
    />
    <label>
      "Fault (optional)"
      <input
        value={entry.fault}
        on.input={desk.change_entry(entry.id, it => it.fault = copy value)}
      />
    </label>
  </div>
}

view PartField(field: Field, entry_id: Int, gaps: [Gap], text: Str, on.type: Text) {
  var has_focus = false
  live options = search(text)

  // A number that's still being typed isn't a mistake yet.
  live shown_gaps = if @has_focus and find_part(text) is none and not @options.is_empty() {
    []
  } else {
    gaps.list()
  }

  <Labeled field={field} gaps={@shown_gaps} entry_id={entry_id}>
    <Combobox
      id={field_id(field, entry_id)}
      class="code"
      placeholder="Number or name"
      spellcheck="false"
      aria-invalid={mistake_in(field, @shown_gaps) is not none}
      text={text}
      options={@options}
      mode={:auto_highlight}
      no_options=""
      on.input={on.type(value)}
      on.pick={on.type(value.number)}
      on.focusin={@has_focus = true}
      on.focusout={@has_focus = false}
    >
      view row(part) {
        <span class="option">
          <span class="code">{part.number}</span><small>{part.kind.label}</small>
        </span>
      }
    </Combobox>
  </Labeled>
}

view LifeFields(entry: Entry, gaps: [Gap]) {
  <div class="fields">
    <DateField
      field={:fitted_on}
      entry_id={entry.id}
      gaps={gaps}
      date={entry.fitted_on}
      on.pick={desk.change_entry(entry.id, it => it.fitted_on = value)}
    />
    <TextField
      field={:fitted_km}
      entry_id={entry.id}
      gaps={gaps}
      text={entry.fitted_km}
      unit="km"
      inputmode="numeric"
      on.type={desk.change_entry(entry.id, it => it.fitted_km = copy value)}
    />
    <DateField
      field={:failed_on}
      entry_id={entry.id}
      gaps={gaps}
      date={entry.failed_on}
      on.pick={desk.change_entry(entry.id, it => it.failed_on = value)}
    />
    <TextField
      field={:failed_km}
      entry_id={entry.id}
      gaps={gaps}
      text={entry.failed_km}
      unit="km"
      inputmode="numeric"
      on.type={desk.change_entry(entry.id, it => it.failed_km = copy value)}
    />
  </div>
}
