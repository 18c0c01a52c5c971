// How the page writes its figures.
import locale
import time
import ../rules/footprint { Approach }
import ../rules/height { in_metres }
import ../rules/layout { Item }
import ../rules/plan { Plan }
import ../rules/stockpile { Stockpile }
import ../state/calendar

pub fn tons(count: Int) -> Text { "{count.with_commas()} t" }

pub fn lorries(count: Int) -> Text { count.with_noun("lorry", "lorries") }

pub fn metres(millimetres: Int) -> Text { "{in_metres(millimetres).to_fixed(1)} m" }

pub fn load(grams: Int) -> Text { "{(F64(grams) / 1_000_000.0).to_fixed(1)} t/m²" }

// Only a date in this year goes without its year, so that a mistyped one shows.
pub fn date(day: Int) -> Text {
  its_date = time.Date.from_day_number(day)
  locale.date(
    its_date,
    style: if its_date.year == calendar.this_year { :month_and_day } else { :medium },
  )
}

pub fn dates(first: Int, last: Int) -> Text {
  if first == last { date(first) } else { "{date(first)} – {date(last)}" }
}

// What stops this heap from holding more.
pub fn limit(heap: Stockpile) -> Text {
  pinch = heap.position.pinch else return "No ground to tip on"
  match pinch.limit {
    :edge => "The quay's edge"
    :apron => "The crane apron"
    :stacker => "The stacker, {heap.position.yard.stacker_height} m high"
    :ground(bearing) => "The ground, {load(bearing)}"
    :wall(id, height) => "Wall {id}, {height} m high"
  }
}

pub fn full_date(day: Int) -> Text { locale.date(time.Date.from_day_number(day), style: :full) }

pub fn item_name(plan: Plan, item: Item) -> Text {
  match item.kind {
    :cargo => plan.cargoes.first_where(cargo => cargo.id == item.id)?.title() else "Cargo {item.id}"
    :wall => "Wall {item.id}"
    :patch => "Patch {item.id}"
  }
}

pub fn shortened(name: Str) -> Text {
  if name.size <= 24 { name } else { "{name.first_bytes(22)}…" }
}

pub fn nearness(approach: Approach) -> Text {
  if approach.is_touching() { return "touching" }
  "{metres(approach.tenths_of_a_metre() * 100)} apart"
}
