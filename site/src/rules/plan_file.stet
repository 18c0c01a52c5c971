// Reading a plan that was saved, and may since have been changed by hand.
import json
import ./layout
import ./plan { Plan }

pub fn read(text: Str) -> Plan? {
  var plan = try read_as_written(text)
  _ = layout.gather(edit plan)
  plan
}

// This may have heaps or walls that are outside its quay.
pub fn read_as_written(text: Str) -> Plan? {
  // A limit whose name is misspelled would otherwise take its default.
  plan = json.decode_strict<Plan>(text) catch _ { return none }
  items = layout.all_items(plan)
  if Set.of(items).size < items.size { return none }
  plan
}
