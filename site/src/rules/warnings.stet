// All that's wrong with a plan, on any of its days.
import ./overloads { Overload }
import ./survey { Clash, Survey }

// A lot is named by its place in the survey's list.
pub type Warning = overload(Overload) | too_close(Clash) | no_room(lot: Int, tons: Int)

pub fn find(survey: Survey) -> List<Warning> {
  claim every clash in survey.clashes { result.has(:too_close(clash)) }
  claim every i, lot in survey.lots {
    lot.heap.heaped == lot.heap.cargo.tons
      or result.has(:no_room(i, lot.heap.cargo.tons - lot.heap.heaped))
  }

  overloaded = overloads.find(survey).map(overload => Warning.overload(overload))
  overloaded + survey.clashes.map(clash => Warning.too_close(clash)) + shortfalls(survey)
}

fn shortfalls(survey: Survey) -> List<Warning> {
  var found = List<Warning>()
  for i, lot in survey.lots {
    if lot.heap.no_room > 0 { found.push(:no_room(i, lot.heap.no_room)) }
  }

  found
}
