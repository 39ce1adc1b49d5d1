// The part of the form that's about the car and the garage.
import ../desk
import ../rules/cars { Engine, Model }
import ../rules/form { Form }
import ../rules/gaps { Gap }
import ../rules/statement { visit_has_a_claim }
import ./field { DateField, Labeled, TextField, field_id }

pub view VisitPanel(form: Form, gaps: [Gap], earlier_claim: Int?) {
  <section class="panel" aria-label="Vehicle and visit">
    <header><h2>"Vehicle and visit"</h2></header>
    <div class="fields">
      <TextField
        field={:plate}
        gaps={gaps}
        text={form.plate}
        class="plate"
        spellcheck="false"
        on.type={desk.change(it => it.plate = copy value)}
      />
      <ModelFields form={form} gaps={gaps}/>
      <DateField
        field={:built_on}
        gaps={gaps}
        date={form.built_on}
        on.pick={desk.change(it => it.built_on = value)}
      />
    </div>
    <div class="fields visit">
      <TextField
        field={:garage}
        gaps={gaps}
        text={form.garage}
        on.type={desk.change(it => it.garage = copy value)}
      />
      <label>
        "Job card (optional)"
        <input
          autocomplete="off"
          value={form.job_card}
          on.input={desk.change(it => it.job_card = copy value)}
        />
      </label>
      <DateField
        field={:repaired_on}
        gaps={gaps}
        date={form.repaired_on}
        on.pick={desk.change(it => it.repaired_on = value)}
      />
    </div>
    if earlier_claim is some(id) {
      <div class="alert warning earlier">
        <p role="alert">{visit_has_a_claim}</p>
        <button on.click={desk.open(id)}>"Open that claim"</button>
      </div>
    }
  </section>
}

view ModelFields(form: Form, gaps: [Gap]) {
  <Labeled field={:model} gaps={gaps}>
    <select
      id={field_id(:model)}
      aria-label="Model"
      value={form.model}
      on.change={desk.change(it => it.choose_model(value))}
    >
      <option value="">"Choose…"</option>
      for model in Model.all { <option value={model.name}>{model.label}</option> }
    </select>
  </Labeled>
  <Labeled field={:engine} gaps={gaps}>
    <select
      id={field_id(:engine)}
      aria-label="Engine"
      value={form.engine}
      on.change={desk.change(it => it.engine = value)}
    >
      <option value="">"Choose…"</option>
      for engine in Engine.all if (form.model?.engines().has(engine) else true) {
        <option value={engine.name}>"{engine.code} · {engine.label}"</option>
      }
    </select>
  </Labeled>
}
