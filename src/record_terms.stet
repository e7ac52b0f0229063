// The terms that the claims in record.stet use. Some look much like the code that they check, and
// are kept apart from it so that one mistake can't change both.
part of record

// Has each waverer spoken up about the side that they're on?
pub spec fn Record.are_sides_declared(self) -> Bool {
  deal = @deal else return true
  every waverer: Waverer { undeclared(waverer, @entries, deal) is none }
}

// May the speaker go on?
pub spec fn Record.is_in_session(self) -> Bool {
  @outcome() is none and @warnings() < 3 and @elapsed < 180
}

// Does this record begin with all of the earlier one's entries, unchanged?
pub spec fn Record.continues(self, earlier: Record) -> Bool {
  @deal == earlier.deal
    and @entries.size >= earlier.entries.size
    and every i in 0..earlier.entries.size { @entries[i] == earlier.entries[i] }
}

// The digressions that these entries leave open, oldest first.
pub spec fn open_after(entries: [Entry]) -> [Subject] {
  last = entries.last() else return []
  before = open_after(entries[..entries.size - 1])
  match last.event {
    :digressed(_, to) => before + [to]
    :closed(_, _) | :recalled(_, _) | :abandoned(_, _, _) => without_last(before)
    else => before
  }
}

spec fn without_last(open: [Subject]) -> [Subject] {
  if open.is_empty() { open } else { open[..open.size - 1] }
}

spec fn innermost(open: [Subject]) -> Subject { open.last() else :bandstand }

spec fn time_taken(entries: [Entry]) -> Int { entries.sum(entry => entry.minutes) }

spec fn warnings_in(entries: [Entry]) -> Int {
  entries.count(entry => entry.event is :warned(_, _))
}

// Has the Chair demanded relevance, and not yet had every digression closed?
pub spec fn is_under_challenge(entries: [Entry]) -> Bool {
  last = entries.last() else return false
  match last.event {
    :challenged(_) => true
    :recalled(_, left) | :abandoned(_, _, left) => left > 0
    else => is_under_challenge(entries[..entries.size - 1])
  }
}

pub spec fn challenges_in(entries: [Entry]) -> Int {
  entries.count(entry => entry.event is :challenged(_))
}

// How many digressions have been opened or closed since the last challenge. Answers don't count.
pub spec fn sat_through(entries: [Entry]) -> Int {
  last = entries.last() else return 0
  match last.event {
    :challenged(_) => 0
    :digressed(_, _) | :closed(_, _) => sat_through(entries[..entries.size - 1]) + 1
    else => sat_through(entries[..entries.size - 1])
  }
}

// The Chair sits through this many, or one more.
pub spec fn least_patience(entries: [Entry]) -> Int { 3 + challenges_in(entries) }

// How many subjects have come up since time was last earned, or the last warning for wasting it.
// A two-link move counts twice here, so Meeting.play has the exact rule.
pub spec fn idle_subjects(entries: [Entry]) -> Int {
  claim result >= 0

  last = entries.last() else return 0
  if last.minutes > 0 or last.event is :warned(:wasting_time, _) { return 0 }

  idle_subjects(entries[..entries.size - 1]) + if raises_a_subject(last.event) { 1 } else { 0 }
}

spec fn raises_a_subject(event: Event) -> Bool {
  event is :digressed(_, _) | :refused(:unlinked(_, _, _) | :already_on(_))
}

pub spec fn has_offended(offence: Offence, earlier: [Entry]) -> Bool {
  match offence {
    :lost_thread => earlier.last() is some(last) and last.event is :abandoned(_, _, _)
    :wasting_time => idle_subjects(earlier) >= 3
  }
}

// The side that the speech so far has put a waverer on.
pub spec fn side_earned(waverer: Waverer, entries: [Entry], deal: Deal) -> Side {
  if any entry in entries { opens(entry.event, deal.sores[Int(waverer)]) } { return :against }
  if any entry in entries { finishes(entry.event, deal.pets[Int(waverer)]) } { return :friend }

  :undecided
}

spec fn friends_earned(entries: [Entry], deal: Deal) -> [Waverer] {
  Waverer.all.filter(waverer => side_earned(waverer, entries, deal) == :friend)
}

// What a waverer has to speak up about, if they're on this side.
spec fn declaration(waverer: Waverer, side: Side, deal: Deal) -> Event? {
  match side {
    :undecided => none
    :friend => :befriended(waverer, deal.pets[Int(waverer)])
    :against => :offended(waverer, deal.sores[Int(waverer)])
  }
}

// Returns the change of side that a waverer has made and not yet spoken up about.
spec fn undeclared(waverer: Waverer, entries: [Entry], deal: Deal) -> Event? {
  change = try declaration(waverer, side_earned(waverer, entries, deal), deal)
  if any entry in entries { entry.event == change } { none } else { change }
}

pub spec fn divisions_in(entries: [Entry]) -> Int {
  entries.count(entry => entry.event is :divided(_, _))
}

// Has the time come for a division that hasn't been held? They're at 10:00, 11:00 and 11:30.
pub spec fn is_division_due(entries: [Entry], deal: Deal?) -> Bool {
  held = divisions_in(entries)
  clock = time_taken(entries)
  deal is not none
    and ((held == 0 and clock >= 60)
      or (held == 1 and clock >= 120)
      or (held == 2 and clock >= 150))
}

// Is the last entry a division with too few friends? The first needs 1, and each needs one more.
pub spec fn has_lost_division(entries: [Entry]) -> Bool {
  entries.last() is some(last)
    and last.event is :divided(division, friends)
    and friends.size < Int(division) + 1
}

// The standing orders: what has to be true of the meeting so far for each event to come next.
pub spec fn is_in_order(event: Event, earlier: [Entry], deal: Deal?) -> Bool {
  is_in_time(event, earlier)
    and suits_challenge(event, is_under_challenge(earlier))
    and is_accurate(event, earlier, deal)
}

// Nothing follows the adjournment, and nothing else follows a lost division. After the third
// warning or midnight, only the listeners and the waverers may still be heard before it. The
// numbers are written out, so that they don't move with the code's.
spec fn is_in_time(event: Event, earlier: [Entry]) -> Bool {
  if earlier.last() is some(last) and last.event is :adjourned(_, _) { return false }
  if has_lost_division(earlier) { return event is :adjourned(_, _) }

  match event {
    :heckled(_, _) | :befriended(_, _) | :offended(_, _) | :adjourned(_, _) => true
    :intervened(_) => warnings_in(earlier) < 3
    else => warnings_in(earlier) < 3 and time_taken(earlier) < 180
  }
}

// Some events belong only in a challenge, and some only outside one.
spec fn suits_challenge(event: Event, is_challenged: Bool) -> Bool {
  match event {
    :recalled(_, _) | :abandoned(_, _, _) | :refused(:name_required) => is_challenged
    :digressed(_, _) | :closed(_, _) | :refused(_) | :challenged(_) | :intervened(_) =>
      not is_challenged
    :muttered(_) | :heckled(_, _) | :warned(_, _) | :adjourned(_, _) => true
    :befriended(_, _) | :offended(_, _) => true
    :divided(_, _) => not is_challenged
  }
}

// Is all that the event says true?
spec fn is_accurate(event: Event, earlier: [Entry], deal: Deal?) -> Bool {
  open = open_after(earlier)
  match event {
    :digressed(from, to) => {
      from == innermost(open)
        and links.are_linked(from, to)
        and to != :bandstand
        and not open.has(to)
    }
    :closed(subject, back_to) => open.last() == subject and back_to == innermost(without_last(open))
    :refused(:unlinked(from, to, hint)) => {
      from == innermost(open)
        and is_too_far(from, to, barred(to, open, deal))
        and links.is_best_hint(hint, from, to, barred(to, open, deal))
    }
    :refused(:already_on(subject)) => subject == :bandstand or open.has(subject)
    :refused(:nothing_open) => open.is_empty()
    :refused(:out_of_turn(subject)) => {
      (subject == :bandstand or open.has(subject))
        and subject != innermost(open)
        and subject != innermost(without_last(open))
    }
    :refused(:not_open(subject)) => subject != :bandstand and not open.has(subject)
    :refused(:nothing_asked | :name_required) | :muttered(_) => true
    :challenged(open_count) => {
      open_count == open.size and open_count > 0 and sat_through(earlier) >= least_patience(earlier)
    }
    :recalled(subject, left) => open.last() == subject and left == open.size - 1
    :abandoned(subject, answer, left) => {
      open.last() == subject and answer != subject and left == open.size - 1
    }
    :heckled(_, :repetition(subject, first_heard_at)) => {
      has_just_repeated(earlier, subject, first_heard_at)
    }
    :heckled(_, :loose_end(subject)) => is_left_hanging(earlier, subject) and not open.has(subject)
    :intervened(listener) => {
      listener.weakness == innermost(open) and has_just_introduced(earlier, listener.weakness)
    }
    :warned(offence, number) =>
      has_offended(offence, earlier) and number == warnings_in(earlier) + 1
    :befriended(waverer, _) | :offended(waverer, _) => {
      deal is some(dealt) and undeclared(waverer, earlier, dealt) == event
    }
    :divided(division, friends) => {
      deal is some(dealt)
        and is_division_due(earlier, deal)
        and Int(division) == divisions_in(earlier)
        and friends == friends_earned(earlier, dealt)
    }
    :adjourned(outcome, still_open) => {
      still_open == open
        and (outcome == :saved) == (time_taken(earlier) >= 180)
        and (outcome == :silenced) == (warnings_in(earlier) >= 3)
        and (outcome == :outvoted) == has_lost_division(earlier)
    }
  }
}

// No way to `goal` goes through an open subject or a sore one, though the goal itself may be sore.
pub spec fn barred(goal: Subject, open: [Subject], deal: Deal?) -> [Subject] {
  dealt = deal else return open
  open + dealt.sores.filter(sore => sore != goal)
}

// Is `to` a subject that could be opened, but not by one link or by two?
pub spec fn is_too_far(from: Subject, to: Subject, barred: [Subject]) -> Bool {
  to != :bandstand
    and not barred.has(to)
    and not links.are_linked(from, to)
    and every stone: Subject { not is_stepping_stone(from, stone, to, barred) }
}

pub spec fn is_stepping_stone(
  from: Subject,
  stone: Subject,
  to: Subject,
  barred: [Subject],
) -> Bool {
  links.is_way_on(from, stone, barred) and links.are_linked(stone, to)
}

spec fn opens(event: Event, subject: Subject) -> Bool {
  event is :digressed(_, to) and to == subject
}

spec fn finishes(event: Event, subject: Subject) -> Bool {
  event is :closed(ended, _) | :recalled(ended, _) and ended == subject
}

spec fn has_just_repeated(earlier: [Entry], subject: Subject, first_heard_at: Int) -> Bool {
  last = earlier.size - 1
  last >= 0 and opens(earlier[last].event, subject) and any i in 0..last {
    opens(earlier[i].event, subject)
      and earlier[i].at == first_heard_at
      and every j in 0..i { not opens(earlier[j].event, subject) }
  }
}

spec fn has_just_introduced(earlier: [Entry], subject: Subject) -> Bool {
  last = earlier.size - 1
  last >= 0
    and opens(earlier[last].event, subject)
    and every i in 0..last { not opens(earlier[i].event, subject) }
}

spec fn is_left_hanging(earlier: [Entry], subject: Subject) -> Bool {
  (any entry in earlier {
    entry.event is :abandoned(dropped, _, _) and dropped == subject
  }) and every entry in earlier { not finishes(entry.event, subject) }
}

pub spec fn is_new(event: Event, earlier: [Entry]) -> Bool {
  match event {
    :digressed(_, subject) => every entry in earlier { not opens(entry.event, subject) }
    :closed(subject, _) | :recalled(subject, _) => {
      every entry in earlier { not finishes(entry.event, subject) }
    }
    :intervened(_) => every entry in earlier { entry.event != event }
    else => false
  }
}

// The times that README.md promises.
spec fn minutes_due(event: Event, earlier: [Entry]) -> Int {
  if not is_new(event, earlier) { return 0 }

  match event {
    :digressed(_, _) => 2 + open_after(earlier).size
    :closed(_, _) => 1
    :recalled(_, _) => 3
    :intervened(_) => 7
    else => 0
  }
}
