// A failed part's successors, each drawn against the build dates that it's listed for.
import time { YearMonth }
import ../rules/cars { Car }
import ../rules/catalog { Part }
import ../rules/fit { candidates, fits, lineage, listing, newest_that_fits }
import ../rules/words
import ./prose { Prose }

// The time line runs from the first year of any model to the end of the last.
const first_month = YearMonth { year: 2012, month: 1 }
const months_shown = 14 * 12

fn percent(months: F64) -> F64 { 100.0 * months / F64(months_shown) }

fn start_of(month: YearMonth) -> F64 { percent(F64(first_month.months_until(month))) }

fn middle_of(month: YearMonth) -> F64 { start_of(month) + percent(0.5) }

pub view Lineage(failed: Part, chosen: Part?, car: Car, entry_id: Int, on.choose: Part) {
  live built = car.built_on.year_month()

  <div class="lineage" role="radiogroup" aria-label="Parts that could replace {failed.number}">
    <div class="head">
      <span class="eyebrow">"Which one did you fit?"</span>
      <span class="axis">
        <span class="this-car" style.left="{middle_of(@built)}%">
          "Built {words.month(@built)}"
        </span>
      </span>
    </div>
    for part in candidates(failed, car) {
      is_in_line = lineage(failed).has(part)
      <label
        class="candidate"
        class.follows={is_in_line and part != failed}
        class.fits={fits(part, car)}
      >
        <input
          type="radio"
          name="new-part-{entry_id}"
          checked={chosen == part}
          on.change={on.choose(part)}
        />
        <span class="name">
          <span class="code">{part.number}</span>
          <span class="role">
            if part == failed {
              "same number"
            } else if is_in_line {
              "successor"
            } else {
              "alternative"
            }
          </span>
          <small>"{part.detail} · {words.euros(part.price)}"</small>
        </span>
        <Track part={part} car={car}/>
        <span class="verdict">
          if fits(part, car) { "Fits" } else { "Doesn't fit" }
        </span>
      </label>
    }
  </div>
  if advice(failed, car) is some(text) { <p class="advice"><Prose text={text}/></p> }
}

view Track(part: Part, car: Car) {
  <span class="track">
    if listing(part, car.engine) is some(line) {
      width = percent(F64(line.first.months_until(line.last) + 1))
      <span class="span" style.left="{start_of(line.first)}%" style.width="{width}%">
        <span>"{words.month(line.first)} – {words.month(line.last)}"</span>
      </span>
    } else {
      <span class="unlisted">"Not listed for the {car.engine.code} engine"</span>
    }
    <span class="needle" style.left="{middle_of(car.built_on.year_month())}%"></span>
  </span>
}

// Ordering the newest number is the habit that goes wrong, so the page speaks up when it would.
fn advice(failed: Part, car: Car) -> Text? {
  if not fits(failed, car) {
    return "{failed.number} isn't listed for this car, so its failure isn't covered."
  }

  newest = try lineage(failed).last()
  best = try newest_that_fits(failed, car)
  if best == newest { return none }
  "The newest number, {newest.number}, doesn't fit this car. The last in its line that does is {best.number}."
}
