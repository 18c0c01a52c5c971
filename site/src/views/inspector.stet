// The panel beside the picture, where the plan's figures are entered.
import icons { Icon }
import widgets/tabs
import ../rules/layout { Item, Kind }
import ../state/planner
import ../state/selection
import ./cargo_form { CargoForm }
import ./quay_form { QuayForm }
import ./words
import ./yard_forms { PatchForm, SpanFields, WallForm }

const pages: List<Kind?> = [:cargo, :wall, :patch, none]

table page_title(kind: Kind?) -> Str {
  some(:cargo) => "Cargoes"
  some(:wall)  => "Walls"
  some(:patch) => "Weak ground"
  none         => "Quay"
}

table invitation(kind: Kind) -> Str {
  :cargo => "There's no cargo yet. Add one for each ship that's coming."
  :wall  => "There are no walls. A heap that leans on one can hold more on the same ground."
  :patch => "The whole quay bears the same load. Add a patch for any part that bears less."
}

pub view Inspector() {
  <aside class="inspector panel">
    <tabs.Tabs
      id="inspector"
      aria-label="What to change"
      items={pages}
      selected={selection.kind}
      on.select={selection.show_kind(value)}
    >
      view label(kind) { {page_title(kind)} }
    </tabs.Tabs>
    <tabs.Panel id="inspector" class="stack">
      if selection.kind is some(kind) {
        <Choices kind={kind}/>
        if selection.item is some(item) {
          <ItemForm key={item} item={item}/>
        } else {
          <p class="hint">{invitation(kind)}</p>
        }
      } else {
        <QuayForm/>
      }
    </tabs.Panel>
  </aside>
}

view Choices(kind: Kind) {
  <div class="row choices">
    for item in selection.choices key item.id {
      <button
        class="small choice"
        aria-pressed={item == selection.item}
        on.click={selection.choose(item)}
      >
        <span>{words.item_name(planner.plan, item)}</span>
      </button>
    }
    <button class="small ghost" on.click={selection.add(kind)}>
      <Icon name={icons.plus}/>"Add {kind.name}"
    </button>
  </div>
}

view ItemForm(item: Item) {
  yard = planner.plan.yard

  match item.kind {
    :cargo => if selection.lot is some(lot) { <CargoForm heap={lot.heap}/> }
    :wall => for wall in yard.walls if wall.id == item.id { <WallForm wall={wall}/> }
    :patch => for patch in yard.patches if patch.id == item.id { <PatchForm patch={patch}/> }
  }

  if layout.span_of(planner.plan, item) is some(span) { <SpanFields item={item} span={span}/> }

  <button class="small ghost remove" on.click={selection.remove()}>
    <Icon name={icons.trash_2}/>"Remove {item.kind.name}"
  </button>
}
