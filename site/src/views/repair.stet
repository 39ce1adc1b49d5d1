// One repair: its parts, its time on the car, and the work that was done.
import icons { Icon }
import ../desk
import ../rules/cars { Car }
import ../rules/catalog { Kind, find_part }
import ../rules/form { Entry }
import ../rules/reasons { why_refused }
import ../rules/gaps { Gap }
import ../rules/ruling { Ruling }
import ./life { Life }
import ./parts { Parts }
import ./prose { Prose }
import ./work { Work }

pub view RepairPanel(
  entry: Entry,
  number: Int,
  gaps: [Gap],
  ruling: Ruling,
  car: Car?,
  is_later_claim: Bool,
) {
  live kind = find_part(entry.old_part)?.kind

  <section class="panel repair" id="repair-{number}" aria-label="Repair {number}">
    <header>
      <span class="tile"><Icon name={icon_for(@kind)}/></span>
      <div>
        <p class="eyebrow">"Repair {number}"</p><h2>{@kind?.label else "Which part failed?"}</h2>
      </div>
      <RulingBadge ruling={ruling} is_later_claim={is_later_claim}/>
      <button
        class="ghost icon"
        aria-label="Remove repair {number}"
        on.click={desk.remove_entry(entry.id)}
      >
        <Icon name={icons.trash_2}/>
      </button>
    </header>
    <Parts entry={entry} gaps={gaps} car={car}/>
    <div class="part"><Life entry={entry} gaps={gaps} kind={@kind}/></div>
    <div class="part">
      <h3>"Work done"</h3>
      <Work entry={entry} gaps={gaps} kind={@kind} car={car}/>
    </div>
    // This comes last, so that no field moves under the pointer when it appears.
    if ruling is :refused(repair, refusals) {
      <div class="alert danger refusal">
        <div>
          for i, refusal in refusals key i { <p><Prose text={why_refused(repair, refusal)}/></p> }
        </div>
      </div>
    }
  </section>
}

fn icon_for(kind: Kind?) -> icons.Drawing {
  match kind else return icons.wrench {
    :water_pump => icons.fan
    :thermostat => icons.thermometer
    :timing_belt => icons.cog
    :drive_belt => icons.infinity
    :alternator => icons.zap
    :radiator => icons.heater
  }
}

view RulingBadge(ruling: Ruling, is_later_claim: Bool) {
  match ruling {
    :incomplete if is_later_claim => <span class="badge ruling">"Not counted"</span>
    :incomplete => <span class="badge ruling">"Incomplete"</span>
    :accepted(_) => <span class="badge ruling success">"Accepted"</span>
    :refused(_, _) => <span class="badge ruling danger">"Refused"</span>
  }
}
