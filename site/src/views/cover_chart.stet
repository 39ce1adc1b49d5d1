// The warranty as a box, with time across and distance up. A failure is covered if it's inside.
import time
import ../rules/catalog { Kind }
import ../rules/cover { Life, cover, last_day, last_km }
import ../rules/words

const left = 76.0
const bottom = 112.0
const box_width = 195.0
const box_height = 78.0

// A failure far past a limit is drawn at the chart's edge.
const reach = 1.3

fn share(used: Int, limit: Int) -> F64 { min(F64(used) / F64(max(limit, 1)), reach) }

pub view CoverChart(kind: Kind, life: Life) {
  live ends_on = last_day(kind, life.fitted.date)
  live days = time.days_between(life.fitted.date, life.failed.date)
  live x = left + box_width * share(@days, time.days_between(life.fitted.date, @ends_on))
  live y = bottom - box_height * share(life.km(), kind.km)

  <figure class.covered={cover(kind, life) == :covered}>
    <p class="terms">
      "Covered for {kind.months} months or {words.km(kind.km)}, whichever comes first"
    </p>
    <svg
      viewBox="0 0 370 134"
      role="img"
      aria-label="The failure, against the limits of time and distance"
    >
      <rect class="box" x={left} y={bottom - box_height} width={box_width} height={box_height}/>
      <path class="axes" d="M{left} 4V{bottom}H366"/>
      <text class="up" x={left - 6.0} y={bottom}>{words.km(life.fitted.km)}</text>
      <text class="up" x={left - 6.0} y={bottom - box_height + 4.0}>
        {words.km(last_km(kind, life.fitted.km))}
      </text>
      <text class="across" x={left + 26.0} y={bottom + 16.0}>{words.date(life.fitted.date)}</text>
      <text class="across" x={left + box_width} y={bottom + 16.0}>{words.date(@ends_on)}</text>
      <line x1={left} y1={bottom} x2={@x} y2={@y}/>
      <circle cx={@x} cy={@y} r="5"/>
      <text class="failed" x={@x + 9.0} y={@y + 4.0}>"Failed"</text>
    </svg>
    <figcaption>{caption(kind, life)}</figcaption>
  </figure>
}

fn caption(kind: Kind, life: Life) -> Text {
  days_left = time.days_between(life.failed.date, last_day(kind, life.fitted.date))
  days = days_left.abs().with_noun("day", "days")
  distance = words.km((kind.km - life.km()).abs())
  match cover(kind, life) {
    :covered => "Within cover, with {days} and {distance} to spare."
    :too_old => "Time ran out first, {days} before the failure."
    :too_far => "Distance ran out first, {distance} before the failure."
    :too_old_and_far => "Past both limits, by {days} and {distance}."
  }
}
