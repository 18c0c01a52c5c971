// Reading a plan that was saved, and may since have been changed by hand.
import json
import ./layout
import ./plan { Plan }

pub fn read(text: Str) -> Plan? {
  var plan = try json.try_decode<Plan>(text)
  items = layout.all_items(plan)
  if Set.of(items).size < items.size { return none }
  layout.gather(edit plan)
  plan
}
