// What the panel beside the picture is showing.
import ../rules/cargo { Day }
import ../rules/layout { Item, Kind }
import ./planner
import ./viewing

// With none, the panel has the quay's own figures.
pub var kind: Kind? = :cargo

var chosen: Item? = none

pub live choices = @kind.map(shown => layout.items(planner.plan, shown)) else []

// If what was chosen has gone, or is of another kind, the first of this kind stands in.
pub live item: Item? = @choices.first_where(choice => choice == @chosen) else @choices.first()

pub live lot =
  planner.survey.lots.first_where(lot => @item == Item { kind: :cargo, id: lot.heap.cargo.id })

pub fn show_kind(shown: Kind?) { @kind = shown }

pub fn choose(wanted: Item) {
  (@kind, @chosen) = (wanted.kind, wanted)
  bring_into_view()
}

// Goes to the nearest day on which the chosen cargo's heap can be seen.
pub fn bring_into_view() {
  if @lot is some(lot) { viewing.show_day(lot.heap.dates().nearest_to(viewing.day)) }
}

pub fn choose_cargo(id: Int) { choose(Item { kind: :cargo, id }) }

pub fn add(new_kind: Kind) {
  added = layout.next_item(planner.plan, new_kind)
  day = Day.of(viewing.day) else planner.today
  planner.change(plan => layout.add(edit plan, added, day))
  choose(added)
}

pub fn remove() {
  removed = @item else return
  planner.change(plan => layout.remove(edit plan, removed))
}
