// The terms that the claims in meeting.stet use. Most compare the meeting before a move and after.
part of meeting

// The subject that a move tries to digress to, if it's made outside a challenge.
spec fn raised_subject(before: Record, move: Move) -> Subject? {
  match move {
    :name(subject) => subject
    :back_to(subject) if subject != :bandstand and not before.open.has(subject) => subject
    else => none
  }
}

// Outside a challenge, is this move an attempt to close a digression?
spec fn tries_to_close(before: Record, move: Move) -> Bool {
  move is :anyway | :close(_) | :back_to(_) and raised_subject(before, move) is none
}

// Is it a plain anyway, or does it name one of the last two subjects on the way from the bandstand?
spec fn means_anyway(before: Record, move: Move) -> Bool {
  match move {
    :anyway => true
    :close(subject) | :back_to(subject) => {
      depth = before.open.size
      (depth >= 1 and subject == before.open[depth - 1])
        or (depth >= 2 and subject == before.open[depth - 2])
        or (depth <= 1 and subject == :bandstand)
    }
    else => false
  }
}

// Was a subject raised, outside a challenge, without earning any time?
spec fn is_idle(before: Meeting, move: Move, after: Meeting) -> Bool {
  not before.is_challenged
    and raised_subject(before.record, move) is not none
    and after.record.elapsed == before.record.elapsed
}

spec fn counts_idle_moves(before: Meeting, move: Move, after: Meeting) -> Bool {
  after.idle_moves
    == if is_idle(before, move, after) {
      (before.idle_moves + 1) % 3
    } else if after.record.elapsed > before.record.elapsed {
      0
    } else {
      before.idle_moves
    }
}

spec fn warns_of_idling(before: Meeting, move: Move, after: Meeting) -> Bool {
  is_third = is_idle(before, move, after) and before.idle_moves == 2
  after.record.warnings() == before.record.warnings() + if is_third { 1 } else { 0 }
}

// What's minuted for a move that has no other effect, or none if the move has one.
spec fn harmless_event(before: Meeting, move: Move) -> Event? {
  match move {
    :mutter(words) => :muttered(words)
    :pass if not before.is_challenged => :refused(:nothing_asked)
    :anyway if before.is_challenged => :refused(:name_required)
    else => if before.is_challenged { none } else { refusal_to_close(before.record, move) }
  }
}

spec fn refusal_to_close(before: Record, move: Move) -> Event? {
  if means_anyway(before, move) {
    return if before.open.is_empty() { :refused(:nothing_open) } else { none }
  }

  match move {
    :close(subject) | :back_to(subject) if subject == :bandstand or before.open.has(subject) =>
      :refused(:out_of_turn(subject))
    :close(subject) => :refused(:not_open(subject))
    else => none
  }
}

// Was this one event entered, and all else left as it was?
spec fn only_notes(before: Meeting, event: Event, after: Meeting) -> Bool {
  after.record.entries.size == before.record.entries.size + 1
    and first_event(before.record, after.record) == event
    and after.record.open == before.record.open
    and after.record.elapsed == before.record.elapsed
    and after.record.warnings() == before.record.warnings()
    and identical(after, Meeting { ..before, record: after.record })
    and (is_up_to_date(after) or not is_up_to_date(before))
}

// Has each change of side been announced, and each division held that no challenge is holding up?
spec fn is_up_to_date(meeting: Meeting) -> Bool {
  meeting.record.are_sides_declared()
    and (meeting.is_challenged
      or not record.is_division_due(meeting.record.entries, meeting.record.deal))
}

spec fn holds_no_division(before: Record, after: Record) -> Bool {
  record.divisions_in(after.entries) == record.divisions_in(before.entries)
}

spec fn is_adjourned(record: Record) -> Bool {
  record.entries.last()?.event is some(:adjourned(_, _))
}

// Whatever was entered took no time, and changed nothing about the digressions, the warnings, the
// Chair's patience or three subjects in a row.
spec fn leaves_the_speech_alone(before: Meeting, after: Meeting) -> Bool {
  after.record.continues(before.record)
    and invents_nothing(before.record, after.record)
    and opens_nothing(before.record, after.record)
    and after.record.open == before.record.open
    and after.record.elapsed == before.record.elapsed
    and after.record.warnings() == before.record.warnings()
    and record.idle_subjects(after.record.entries) == record.idle_subjects(before.record.entries)
    and identical(after, Meeting { ..before, record: after.record })
}

// The first thing that a move led to.
spec fn first_event(before: Record, after: Record) -> Event? {
  after.entries.get(before.entries.size)?.event
}

// Does this event say that the speaker did something? A digression is left out, since a two-link
// move enters a second one, and `is_raised` accounts for those.
spec fn is_in_speakers_name(event: Event) -> Bool {
  event is :muttered(_) | :refused(_) | :closed(_, _) | :recalled(_, _) | :abandoned(_, _, _)
}

// Is none of the new entries in the speaker's name?
spec fn invents_nothing(before: Record, after: Record) -> Bool {
  every i in before.entries.size..after.entries.size {
    not is_in_speakers_name(after.entries[i].event)
  }
}

// The same, apart from the first new entry, which is the speaker's own move.
spec fn invents_nothing_past_move(before: Record, after: Record) -> Bool {
  every i in before.entries.size + 1..after.entries.size {
    not is_in_speakers_name(after.entries[i].event)
  }
}

// What naming a subject does outside a challenge. Midnight can cut a two-link move short.
spec fn is_raised(before: Record, subject: Subject, after: Record) -> Bool {
  from = before.subject()
  first = first_event(before, after)
  if subject == :bandstand or before.open.has(subject) {
    first == :refused(:already_on(subject)) and after.open == before.open
  } else if links.are_linked(from, subject) {
    first == :digressed(from, subject) and after.open == before.open + [subject]
  } else if record.is_too_far(from, subject, record.barred(subject, before.open, before.deal)) {
    first is some(:refused(:unlinked(_, to, _))) and to == subject and after.open == before.open
  } else {
    first is some(:digressed(_, stone))
      and is_best_stone(before, stone, subject)
      and (after.open == before.open + [stone] + [subject]
        or (after.open == before.open + [stone] and after.elapsed >= 180))
  }
}

// The subject in between is a new one if there is one.
spec fn is_best_stone(before: Record, stone: Subject, goal: Subject) -> Bool {
  leads_on_to(before, stone, goal) and every other: Subject {
    if leads_on_to(before, other, goal) { before.has_opened(other) or not before.has_opened(stone) }
  }
}

// Could a two-link move to `goal` go through this subject?
spec fn leads_on_to(before: Record, stone: Subject, goal: Subject) -> Bool {
  barred = record.barred(goal, before.open, before.deal)
  record.is_stepping_stone(before.subject(), stone, goal, barred)
}

spec fn closes_latest(before: Record, after: Record) -> Bool {
  first_event(before, after) is some(:closed(subject, _)) and before.open == after.open + [subject]
}

// Is every digression still open as it was, apart perhaps from the latest, with no new one?
spec fn closes_latest_or_nothing(before: Record, after: Record) -> Bool {
  after.open == before.open
    or (not before.open.is_empty() and after.open == before.open[..before.open.size - 1])
}

spec fn is_judged(before: Meeting, move: Move, after: Meeting) -> Bool {
  goes_on_if_due = after.is_challenged == not after.record.open.is_empty()
  match move {
    :name(answer) | :close(answer) | :back_to(answer) =>
      is_fair(before.record, answer, after.record) and goes_on_if_due
    :pass => is_fair(before.record, none, after.record) and goes_on_if_due
    else => true
  }
}

// An answer takes the latest digression off the list. It's accepted just if it names that one, and
// costs a warning just if it doesn't.
spec fn is_fair(before: Record, answer: Subject?, after: Record) -> Bool {
  turn = before.entries.size
  is_right = answer == before.open.last()
  turn < after.entries.size
    and (after.entries[turn].event is :recalled(_, _)) == is_right
    and (after.entries[turn].event is :abandoned(_, given, _) and given == answer) == not is_right
    and not before.open.is_empty()
    and after.open == before.open[..before.open.size - 1]
    and after.warnings() == before.warnings() + if is_right { 0 } else { 1 }
    and (is_right or after.entries.get(turn + 1)?.event is some(:warned(:lost_thread, _)))
}

// Is answer `i` of a list the right one, if those before it have each taken a digression off?
spec fn is_right_at(before: Record, answers: [Subject], i: Int) -> Bool {
  0 <= i < answers.size and answers[i] == before.open.get(before.open.size - 1 - i)
}

spec fn are_right(before: Record, answers: [Subject], count: Int) -> Bool {
  every i in 0..count { is_right_at(before, answers, i) }
}

// It's 1 if the last answer that was heard is wrong.
spec fn mistakes(before: Record, answers: [Subject], heard: Int) -> Int {
  if heard > 0 and not is_right_at(before, answers, heard - 1) { 1 } else { 0 }
}

// Each answer that's heard takes the latest digression off. Only the last of them can be wrong, and
// it costs a warning just if it is. Only that or midnight leaves any unheard.
spec fn is_list_judged(
  before: Record,
  answers: [Subject],
  after: Record,
  is_interrupted: Bool,
) -> Bool {
  heard = before.open.size - after.open.size
  0 <= heard <= answers.size
    and after.open == before.open[..after.open.size]
    and are_right(before, answers, heard - 1)
    and after.warnings() == before.warnings() + mistakes(before, answers, heard)
    and is_interrupted == (heard < answers.size and mistakes(before, answers, heard) == 1)
    and (heard == answers.size or is_interrupted or after.elapsed >= 180)
}

pub spec fn opens_nothing(before: Record, after: Record) -> Bool {
  every i in before.entries.size..after.entries.size {
    after.entries[i].event is not :digressed(_, _)
  }
}

// Has time been earned, or else this many more subjects come up in vain?
spec fn has_idled(before: Record, after: Record, at_least: Int) -> Bool {
  after.elapsed > before.elapsed
    or (after.elapsed == before.elapsed
      and record.idle_subjects(after.entries) >= record.idle_subjects(before.entries) + at_least)
}

// If entry `i` repeats a subject, is it followed by a heckle? If it first opens a listener's
// weakness, is it followed by a speech? Record claims that just the repeats earn 0 minutes.
spec fn has_its_reaction(entries: [Entry], i: Int) -> Bool {
  :digressed(_, subject) = entries[i].event else return true
  next = entries.get(i + 1)?.event
  if entries[i].minutes == 0 {
    next is some(:heckled(_, :repetition(_, _)))
  } else {
    next is some(:intervened(_)) or every listener in Listener.all { listener.weakness != subject }
  }
}
