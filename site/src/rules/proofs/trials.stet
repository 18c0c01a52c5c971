// Why a heap that's moved gets the warnings that its trial foresaw.
part of trials

spec fn is_in_a_clash(survey: Survey, index: Int) -> Bool {
  any clash in survey.clashes { clash.first == index or clash.second == index }
}

proof fn it_lies_as_it_was_tried(before: Survey, after: Survey, index: Int, tried: Lot) {
  require tried.heap.position.yard == before.plan.yard,
    is_moved(before.plan, after.plan, index, tried.heap.cargo)
  claim after.lots[index].heap.capacity == tried.heap.capacity
  claim is_clear(tried, before) == not is_warned_of(after, index)

  gap = after.plan.gap_centimetres()
  grows_the_same_way(after.lots[index], tried)
  prove every i in 0..after.lots.size {
    if i != index {
      needs_warning(tried, before.lots[i], gap)
        == needs_warning(after.lots[index], after.lots[i], gap)
    }
  } by {
    grows_the_same_way(before.lots[i], after.lots[i])
  }

  clashes_with_those_that_are_near(after, index)
  prove is_clear(tried, before)
    == (after.lots[index].heap.no_room == 0 and not is_in_a_clash(after, index))
  is_warned_for_room_or_a_clash(after, index)
}

proof fn clashes_with_those_that_are_near(survey: Survey, index: Int) {
  require 0 <= index < survey.lots.size

  spec gap = survey.plan.gap_centimetres()
  claim is_in_a_clash(survey, index)
    == any i, other in survey.lots { i != index and needs_warning(survey.lots[index], other, gap) }

  prove every other in survey.lots {
    needs_warning(survey.lots[index], other, gap) == needs_warning(other, survey.lots[index], gap)
  } by {
    is_mutual(survey.lots[index], other, gap)
  }
}

proof fn is_mutual(a: Lot, b: Lot, gap: Int) {
  claim if needs_warning(a, b, gap) { needs_warning(b, a, gap) }
}

proof fn is_warned_for_room_or_a_clash(survey: Survey, index: Int) {
  require 0 <= index < survey.lots.size
  require every i, cargo in survey.plan.cargoes {
    i == index or cargo.id != survey.plan.cargoes[index].id
  }

  claim is_warned_of(survey, index)
    == (survey.lots[index].heap.no_room > 0 or is_in_a_clash(survey, index))

  tons = survey.lots[index].heap.no_room
  prove if tons > 0 { is_true(:no_room(index, tons), survey) }
  prove every clash in survey.clashes { is_true(:too_close(clash), survey) }
  prove every overload: Overload {
    if is_real_in(overload, survey) and overload.cargo_ids.has(survey.plan.cargoes[index].id) {
      is_in_a_clash(survey, index)
    }
  } by {
    overloads.needs_two_that_clash(survey, overload, index)
  }
}
