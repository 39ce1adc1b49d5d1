// A claim's reductions, each with its reasons.
import ../rules/reasons { Reduction }
import ../rules/words
import ./prose { Prose }

pub view Cuts(cuts: [Reduction]) {
  <ul>
    for i, cut in cuts key i { <Cut cut={cut}/> }
  </ul>
}

view Cut(cut: Reduction) {
  <li class="cut {cut.cause.name}">
    <p class="cause">
      <strong>{cut.cause.label}</strong><strong>"−{words.euros(cut.amount)}"</strong>
    </p>
    <p class="cause muted"><span>{cut.part}</span><span>"−{cut.minutes} min"</span></p>
    for reason in cut.reasons { <p class="reason"><Prose text={reason}/></p> }
  </li>
}
