// Why the search in `first_step` finds the best hint.
part of links

spec fn are_all_within(steps: Int, near: [Subject], to: Subject, open: [Subject]) -> Bool {
  every subject: Subject { near.has(subject) == is_within(steps, subject, to, open) }
}

proof fn more_steps_reach_further(
  few: Int,
  more: Int,
  from: Subject,
  to: Subject,
  open: [Subject],
) {
  claim if (few <= more or few <= 0) and is_within(few, from, to, open) {
    is_within(more, from, to, open)
  }

  decreases few

  if few > 0 {
    prove every way: Subject {
      if few <= more and is_within(few - 1, way, to, open) { is_within(more - 1, way, to, open) }
    } by {
      more_steps_reach_further(few - 1, more - 1, way, to, open)
    }
  }
}

proof fn search_widens(
  steps: Int,
  near: [Subject],
  wider: [Subject],
  to: Subject,
  open: [Subject],
) {
  require steps >= 0 and are_all_within(steps, near, to, open)
  require every from: Subject {
    wider.has(from) == (near.has(from) or any way in near { is_way_on(from, way, open) })
  }

  claim are_all_within(steps + 1, wider, to, open)

  prove every from: Subject { wider.has(from) == is_within(steps + 1, from, to, open) } by {
    more_steps_reach_further(steps, steps + 1, from, to, open)
    prove if any way in near { is_way_on(from, way, open) } { is_within(steps + 1, from, to, open) }
    prove if is_within(steps + 1, from, to, open) { wider.has(from) }
  }
}

proof fn first_met_is_best(steps: Int, met: Subject, from: Subject, to: Subject, open: [Subject]) {
  require 0 <= steps <= Int.max_value()
    and is_way_on(from, met, open)
    and is_within(steps, met, to, open)
  require steps == 0 or every way: Subject {
    if is_way_on(from, way, open) { not is_within(steps - 1, way, to, open) }
  }

  claim is_best_hint(met, from, to, open)

  prove every way: Subject, count: Int {
    if is_way_on(from, way, open) and is_within(count, way, to, open) {
      is_within(count, met, to, open)
    }
  } by {
    more_steps_reach_further(count, steps - 1, way, to, open)
  }
}

spec fn has_stalled(steps: Int, to: Subject, open: [Subject]) -> Bool {
  steps >= 0 and every subject: Subject {
    if is_within(steps + 1, subject, to, open) { is_within(steps, subject, to, open) }
  }
}

proof fn stalled_search_is_complete(
  steps: Int,
  count: Int,
  from: Subject,
  to: Subject,
  open: [Subject],
) {
  require has_stalled(steps, to, open)
  claim if is_within(count, from, to, open) { is_within(steps, from, to, open) }
  decreases count

  if count > 0 {
    prove every way: Subject {
      if is_within(count - 1, way, to, open) { is_within(steps, way, to, open) }
    } by {
      stalled_search_is_complete(steps, count - 1, way, to, open)
    }
  }
}

proof fn stalled_search_has_no_hint(steps: Int, from: Subject, to: Subject, open: [Subject]) {
  require has_stalled(steps, to, open)
  require every way: Subject {
    if is_way_on(from, way, open) { not is_within(steps, way, to, open) }
  }

  claim is_best_hint(none, from, to, open)

  prove every way: Subject, count: Int {
    if is_within(count, way, to, open) { is_within(steps, way, to, open) }
  } by {
    stalled_search_is_complete(steps, count, way, to, open)
  }
}
