// The time that was booked to a repair, and which of its standard steps were done.
import ../desk
import ../rules/cars { Car }
import ../rules/catalog { Kind }
import ../rules/form { Entry }
import ../rules/gaps { Gap }
import ../rules/repairs { steps_done }
import ../rules/steps { Step, standard_minutes, standard_steps, swap_step }
import ./field { TextField }

pub view Work(entry: Entry, gaps: [Gap], kind: Kind?, car: Car?) {
  live done = if kind is some(known) and car is some(it) {
    steps_done(entry, known, it)
  } else {
    []
  }

  live standard = standard_minutes(@done)

  <div class="work">
    <TextField
      field={:minutes}
      entry_id={entry.id}
      gaps={gaps}
      text={entry.minutes}
      unit="min"
      hint="Leave it blank to claim the standard time."
      inputmode="numeric"
      placeholder={if @done.is_empty() { "" } else { "{@standard}" }}
      on.type={desk.change_entry(entry.id, it => it.minutes = copy value)}
    />
    if kind is some(known) and car is some(it) {
      steps = standard_steps(known, it.engine.timing)
      <details>
        <summary>"{@done.size} of {steps.size} standard steps done, worth {@standard} min"</summary>
        <div class="steps">
          for step in steps {
            <StepBox
              step={step}
              entry_id={entry.id}
              is_done={@done.has(step)}
              is_fixed={step == swap_step(known)}
            />
          }
        </div>
      </details>
    } else {
      <p class="waiting muted">
        "The standard steps appear once the car and the failed part are known."
      </p>
    }
  </div>
}

view StepBox(step: Step, entry_id: Int, is_done: Bool, is_fixed: Bool) {
  <label>
    <input
      type="checkbox"
      aria-label={step.label}
      checked={is_done}
      disabled={is_fixed}
      on.change={desk.change_entry(entry_id, it => it.set_done(step, checked))}
    />
    <span>{step.label}</span>
    <span class="muted">"{step.minutes} min"</span>
  </label>
}
