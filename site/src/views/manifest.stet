// The table of every cargo, with what its position holds.
import fields
import extra/data_table { Query, column }
import ../rules/cargo { Material }
import ../rules/stockpile { Stockpile }
import ../state/planner
import ../state/viewing
import ./words

pub data Entry {
  id: Int,
  material: Material,
  name: Text,
  arrives: Int,
  last_day: Int,
  tons: Int,
  heaped: Int,
  no_room: Int,
  capacity: Int,
  limit: Text,
  collected: Int,
  still_there: Int,
}

pub Entry is fields.Fields

fn Entry.new(heap: Stockpile, day: Int) -> Entry {
  cargo = heap.cargo
  Entry {
    id: cargo.id,
    material: cargo.material,
    name: cargo.title(),
    arrives: cargo.arrives,
    last_day: heap.dates().last,
    tons: cargo.tons,
    heaped: heap.heaped,
    no_room: heap.no_room,
    capacity: heap.capacity,
    limit: words.limit(heap),
    collected: heap.collected_before(day),
    still_there: heap.stock_on(day),
  }
}

const columns = [
  column("name", "Cargo"),
  column("arrives", "On the quay"),
  column("tons", "Arriving"),
  column("heaped", "In the heap"),
  column("no_room", "No room"),
  column("capacity", "Position holds"),
  column("limit", "Limited by"),
  column("collected", "Collected"),
  column("still_there", "Still there"),
]

pub view Manifest() {
  // There's no pager, so the one page has to hold every cargo.
  var query = Query { page_size: 1_000_000 }
  live entries = planner.survey.lots.map(lot => Entry(lot.heap, viewing.day))
  live table =
    data_table.table(@entries, entry => "{entry.id}", columns, @query, on.query: @query = value)

  <section class="manifest panel">
    <h2>"Where every ton goes"</h2>
    <p class="hint">
      "What's collected and still there is for the morning of {words.date(viewing.day)}."
    </p>
    <data_table.Table table={@table} label="Cargoes" empty="There's no cargo yet.">
      view cell(entry, field) {
        match field {
          "name" => <span class="swatch {entry.material.name}">{entry.name}</span>
          "arrives" => "{words.dates(entry.arrives, entry.last_day)}"
          "tons" => "{words.tons(entry.tons)}"
          "heaped" => "{words.tons(entry.heaped)}"
          "no_room" => <span class.danger={entry.no_room > 0}>{words.tons(entry.no_room)}</span>
          "capacity" => <strong>{words.tons(entry.capacity)}</strong>
          "collected" => "{words.tons(entry.collected)}"
          "still_there" => "{words.tons(entry.still_there)}"
          else => "{entry.limit}"
        }
      }
    </data_table.Table>
    <Settings/>
  </section>
}

// The panel that has these isn't printed.
view Settings() {
  <ul class="settings">
    for cargo in planner.plan.cargoes {
      weekends = if cargo.collects_at_weekends { "yes" } else { "no" }
      <li class="hint">
        <strong>"{cargo.title()}. "</strong>
        "Collected a day: {words.tons(cargo.rate)}. Lorry load: {words.tons(cargo.lorry_load)}. "
        "Days before collection: {cargo.wait}. Collect at weekends: {weekends}."
      </li>
    }
  </ul>
}
