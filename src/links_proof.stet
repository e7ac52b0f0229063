// Why the search in `first_step` finds the best hint.
part of links

spec fn are_all_within(steps: Int, near: [Subject], to: Subject, barred: [Subject]) -> Bool {
  every subject: Subject { near.has(subject) == is_within(steps, subject, to, barred) }
}

proof fn more_steps_reach_further(
  few: Int,
  more: Int,
  from: Subject,
  to: Subject,
  barred: [Subject],
) {
  claim if (few <= more or few <= 0) and is_within(few, from, to, barred) {
    is_within(more, from, to, barred)
  }

  decreases few

  if few > 0 {
    prove every way: Subject {
      if few <= more and is_within(few - 1, way, to, barred) {
        is_within(more - 1, way, to, barred)
      }
    } by {
      more_steps_reach_further(few - 1, more - 1, way, to, barred)
    }
  }
}

proof fn search_widens(
  steps: Int,
  near: [Subject],
  wider: [Subject],
  to: Subject,
  barred: [Subject],
) {
  require steps >= 0 and are_all_within(steps, near, to, barred)
  require every from: Subject {
    wider.has(from) == (near.has(from) or any way in near { is_way_on(from, way, barred) })
  }

  claim are_all_within(steps + 1, wider, to, barred)

  prove every from: Subject { wider.has(from) == is_within(steps + 1, from, to, barred) } by {
    more_steps_reach_further(steps, steps + 1, from, to, barred)
    prove if any way in near { is_way_on(from, way, barred) } {
      is_within(steps + 1, from, to, barred)
    }

    prove if is_within(steps + 1, from, to, barred) { wider.has(from) }
  }
}

proof fn first_met_is_best(
  steps: Int,
  met: Subject,
  from: Subject,
  to: Subject,
  barred: [Subject],
) {
  require 0 <= steps <= Int.max_value()
    and is_way_on(from, met, barred)
    and is_within(steps, met, to, barred)
  require steps == 0 or every way: Subject {
    if is_way_on(from, way, barred) { not is_within(steps - 1, way, to, barred) }
  }

  claim is_best_hint(met, from, to, barred)

  prove every way: Subject, count: Int {
    if is_way_on(from, way, barred) and is_within(count, way, to, barred) {
      is_within(count, met, to, barred)
    }
  } by {
    more_steps_reach_further(count, steps - 1, way, to, barred)
  }
}

spec fn has_stalled(steps: Int, to: Subject, barred: [Subject]) -> Bool {
  steps >= 0 and every subject: Subject {
    if is_within(steps + 1, subject, to, barred) { is_within(steps, subject, to, barred) }
  }
}

proof fn stalled_search_is_complete(
  steps: Int,
  count: Int,
  from: Subject,
  to: Subject,
  barred: [Subject],
) {
  require has_stalled(steps, to, barred)
  claim if is_within(count, from, to, barred) { is_within(steps, from, to, barred) }
  decreases count

  if count > 0 {
    prove every way: Subject {
      if is_within(count - 1, way, to, barred) { is_within(steps, way, to, barred) }
    } by {
      stalled_search_is_complete(steps, count - 1, way, to, barred)
    }
  }
}

proof fn stalled_search_has_no_hint(steps: Int, from: Subject, to: Subject, barred: [Subject]) {
  require has_stalled(steps, to, barred)
  require every way: Subject {
    if is_way_on(from, way, barred) { not is_within(steps, way, to, barred) }
  }

  claim is_best_hint(none, from, to, barred)

  prove every way: Subject, count: Int {
    if is_within(count, way, to, barred) { is_within(steps, way, to, barred) }
  } by {
    stalled_search_is_complete(steps, count, way, to, barred)
  }
}
