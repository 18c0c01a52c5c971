// All that's wrong with a plan, on any of its days.
import ./overloads { Overload, is_real_in, miss_none }
import ./survey { Clash, Survey }

// A lot is named by its place in the survey's list.
pub type Warning = overload(Overload) | too_close(Clash) | no_room(lot: Int, tons: Int)

pub spec fn is_true(warning: Warning, survey: Survey) -> Bool {
  match warning {
    :overload(overload) => is_real_in(overload, survey)
    :too_close(clash) => survey.clashes.has(clash)
    :no_room(i, tons) =>
      0 <= i < survey.lots.size and tons == survey.lots[i].heap.no_room and tons > 0
  }
}

spec fn overloads_in(warnings: [Warning]) -> [Overload] {
  warnings.filter_map(warning => if warning is :overload(overload) { some(overload) } else { none })
}

pub fn find(survey: Survey) -> List<Warning> {
  claim every warning in result { is_true(warning, survey) }
  claim miss_none(overloads_in(result), survey)
  claim every clash in survey.clashes { result.has(:too_close(clash)) }
  claim every i, lot in survey.lots {
    lot.heap.heaped == lot.heap.cargo.tons
      or result.has(:no_room(i, lot.heap.cargo.tons - lot.heap.heaped))
  }

  overloaded = overloads.find(survey).map(overload => Warning.overload(overload))
  overloaded + survey.clashes.map(clash => Warning.too_close(clash)) + shortfalls(survey)
}

fn shortfalls(survey: Survey) -> List<Warning> {
  claim every warning in result { is_true(warning, survey) }
  claim every i, lot in survey.lots {
    lot.heap.no_room == 0 or result.has(:no_room(i, lot.heap.no_room))
  }

  var found = List<Warning>()
  for i, lot in survey.lots {
    if lot.heap.no_room > 0 { found.push(:no_room(i, lot.heap.no_room)) }
  }

  found
}
