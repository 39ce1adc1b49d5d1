// The whole catalog, with whether each part fits the car on the open claim.
import fields
import extra/data_table { DataTable }
import ../rules/cars { Car }
import ../rules/catalog { Euros, Part, listings, successor }
import ../rules/fit { fits }
import ../rules/words

data Row {
  number: Text,
  kind: Text,
  detail: Text,
  successor: Text,
  listed_for: Text,
  cover: Text,
  price: Euros,
  price_text: Text,
  fit: Text,
}

Row is fields.Fields

fn row_of(part: Part, car: Car?) -> Row {
  spans = listings
    .filter(line => line.part == part)
    .map(line => "{line.engine.code}: {words.month(line.first)} – {words.month(line.last)}")
  Row {
    number: part.number,
    kind: part.kind.label,
    detail: part.detail,
    successor: successor(part)?.number else "",
    listed_for: spans.join("\n"),
    cover: "{part.kind.months} months or {words.km(part.kind.km)}",
    price: part.price,
    price_text: words.euros(part.price),
    fit: if car is some(it) and fits(part, it) { "Fits" } else { "Doesn't fit" },
  }
}

fn columns_for(car: Car?) -> List<data_table.Column> {
  var columns: List<data_table.Column> = [
    data_table.column("number", "Number"),
    data_table.column("kind", "Part", filter: true, also_shows: ["detail"]),
    data_table.column("successor", "Replaced by"),
    data_table.column("listed_for", "Engine and build date", sortable: false),
    data_table.column("cover", "Warranty"),
    data_table.column("price", "Price", also_shows: ["price_text"]),
  ]
  if car is not none {
    columns.push(data_table.column("fit", "This car", filter: true, searchable: false))
  }

  columns
}

pub view Catalog(car: Car?) {
  live table =
    data_table.table(Part.all.map(part => row_of(part, car)), row => row.number, columns_for(car))

  <section class="panel catalog" aria-label="Parts catalog">
    <header>
      <h2>"Parts catalog"</h2>
      <p class="muted">
        if car is some(it) {
          "Checked against the open claim's car: engine {it.engine.code}, built {words.date(it.built_on)}."
        } else {
          "Enter a car on the claim form to see which parts fit it."
        }
      </p>
    </header>
    <DataTable table={@table} label="Parts">
      view cell(row, field) { <Cell row={row} field={field}/> }
    </DataTable>
  </section>
}

view Cell(row: Row, field: Str) {
  match field {
    "number" => <span class="code">{row.number}</span>
    "kind" => <span>"{row.kind} " <small class="muted">{row.detail}</small></span>
    "successor" => <span class="code">{row.successor}</span>
    "listed_for" => <span class="spans">{row.listed_for}</span>
    "cover" => "{row.cover}"
    "price" => "{row.price_text}"
    else => <span class="badge" class.success={row.fit == "Fits"}>{row.fit}</span>
  }
}
