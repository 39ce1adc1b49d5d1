// When a part was fitted and when it failed, beside a chart of its cover.
import ../desk
import ../rules/catalog { Kind }
import ../rules/form { Entry }
import ../rules/gaps { Gap }
import ../rules/repairs { read_life }
import ./cover_chart { CoverChart }
import ./field { DateField, TextField, mistake_in }

pub view Life(entry: Entry, gaps: [Gap], kind: Kind?) {
  <div class="life">
    <div class="readings">
      <h3>"The failed part's time on the car"</h3>
      <LifeFields entry={entry} gaps={gaps}/>
    </div>
    if kind is some(known) and read_life(entry) is some(life) {
      if mistake_in(:fitted_km, gaps) is none and mistake_in(:failed_km, gaps) is none {
        <CoverChart kind={known} life={life}/>
      } else {
        <p class="no-chart muted">"Correct the marked mileage to see where its cover ends."</p>
      }
    } else {
      <p class="no-chart muted">
        "Give the failed part, both dates and both mileages to see where its cover ends."
      </p>
    }
  </div>
}

view LifeFields(entry: Entry, gaps: [Gap]) {
  <div class="fields">
    <DateField
      field={:fitted_on}
      entry_id={entry.id}
      gaps={gaps}
      date={entry.fitted_on}
      on.pick={desk.change_entry(entry.id, it => it.fitted_on = value)}
    />
    <TextField
      field={:fitted_km}
      entry_id={entry.id}
      gaps={gaps}
      text={entry.fitted_km}
      unit="km"
      inputmode="numeric"
      on.type={desk.change_entry(entry.id, it => it.fitted_km = copy value)}
    />
    <DateField
      field={:failed_on}
      entry_id={entry.id}
      gaps={gaps}
      date={entry.failed_on}
      on.pick={desk.change_entry(entry.id, it => it.failed_on = value)}
    />
    <TextField
      field={:failed_km}
      entry_id={entry.id}
      gaps={gaps}
      text={entry.failed_km}
      unit="km"
      inputmode="numeric"
      on.type={desk.change_entry(entry.id, it => it.failed_km = copy value)}
    />
  </div>
}
