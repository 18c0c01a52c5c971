// Reading a plan that was saved, and may since have been changed by hand.
import json
import ./layout
import ./plan { Plan }

pub fn read(text: Str) -> Plan? {
  // A limit whose name is misspelled would otherwise take its default.
  var plan = json.decode_strict<Plan>(text) catch _ { return none }
  items = layout.all_items(plan)
  if Set.of(items).size < items.size { return none }
  layout.gather(edit plan)
  plan
}
