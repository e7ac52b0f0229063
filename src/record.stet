// The clerk's record of the meeting. The clock and the list of open digressions change only when an
// event is entered here, and an event can be entered only if it's in order.
import ./links
import ./listeners { Listener }
import ./subjects { Subject }
import ./waverers { Deal, Side, Waverer }

part record_terms

// The speech begins at nine, and the motion expires at midnight.
pub const minutes_to_midnight = 180

pub const max_warnings = 3

// The votes that Stubbs forces in a rematch: the minute of each, and how many friends survive it.
pub table Division | at: Int | needed: Int {
  first            | 60      | 1
  second           | 120     | 2
  third            | 150     | 3
}

pub fn Division.is_survived_with(self, friends: [Waverer]) -> Bool { friends.size >= @needed }

pub type Outcome = saved | sat_down | silenced | outvoted
pub type Offence = lost_thread | wasting_time

// Why the Chair won't allow what the speaker tried.
pub type Refusal =
  | unlinked(from: Subject, to: Subject, hint: Subject?)  // a friend whispers where to start
  | already_on(Subject)
  | nothing_open
  | out_of_turn(Subject)  // closing by a name that's further back than the next one out
  | not_open(Subject)     // closing a digression that there isn't
  | nothing_asked         // a pass, when there's no challenge
  | name_required         // an anyway, in answer to a challenge

pub type Heckle = repetition(subject: Subject, first_heard_at: Int) | loose_end(Subject)

pub type Event =
  | digressed(from: Subject, to: Subject)
  | closed(subject: Subject, back_to: Subject)
  | refused(Refusal)
  | muttered(words: Text)  // something that isn't a subject at all
  | challenged(open_count: Size)
  | recalled(subject: Subject, left: Size)  // a right answer, which closes the digression
  | abandoned(subject: Subject, answer: Subject?, left: Size)  // a wrong answer, or a pass
  | heckled(Listener, Heckle)
  | intervened(Listener)  // the speaker gives way to a listener whose weakness has come up
  | warned(offence: Offence, number: Size)
  | befriended(Waverer, pet: Subject)
  | offended(Waverer, sore: Subject)
  | divided(Division, friends: List<Waverer>)
  | adjourned(outcome: Outcome, still_open: List<Subject>)

pub data Entry {
  event: Event,
  at: Int,       // minutes since the speech began
  minutes: Int,  // how long it took, which is 0 for anything but new material
  depth: Size,   // how many digressions were open just before it
}

// Something that's worth time on its first hearing.
type Material = opening(Subject) | ending(Subject) | intervention(Listener)

pub type Record {
  pub readonly deal: Deal?,  // none unless this is a rematch
  pub readonly entries: List<Entry> = [],
  pub readonly open: List<Subject> = [],  // oldest first
  pub readonly elapsed: Int = 0,
}
  claim @open == open_after(@entries)
  claim @elapsed == time_taken(@entries)
  claim every i in 0..@entries.size { is_in_order(@entries[i].event, @entries[..i], @deal) }
  claim every i in 0..@entries.size { @entries[i].at == time_taken(@entries[..i]) }
  claim every i in 0..@entries.size { @entries[i].depth == open_after(@entries[..i]).size }
  claim every i in 0..@entries.size {
    @entries[i].minutes == minutes_due(@entries[i].event, @entries[..i])
  }

  // Whatever earns time is material that no earlier entry holds.
  claim every i in 0..@entries.size {
    if @entries[i].minutes != 0 { is_new(@entries[i].event, @entries[..i]) }
  }

  // There's no fourth warning, and a speaker who has had the third never reaches midnight.
  claim warnings_in(@entries) < 3 or (warnings_in(@entries) == 3 and @elapsed < 180)

  // What has been entered is never changed or removed.
  claim every method { @continues(old self) }

  // The speaker is never inside the same subject twice, or inside a digression on the motion.
  claim every i in 0..@open.size { @open[i] != :bandstand and not @open[..i].has(@open[i]) }

pub fn Record.new(deal: Deal? = none) -> Record {
  claim result.entries.is_empty() and result.deal == deal

  Record { deal }
}

// This is the only method that changes the record.
pub fn Record.enter(edit self, event: Event) {
  proved require is_in_order(event, @entries, @deal)

  claim @entries.size == old @entries.size + 1 and @continues(old self)
  claim @entries[old @entries.size].event == event
  claim @open == match event {
    :digressed(_, to) => old @open + [to]
    :closed(_, _) | :recalled(_, _) | :abandoned(_, _, _) => without_last(old @open)
    else => old @open
  }

  claim is_under_challenge(@entries) == match event {
    :challenged(_) => true
    :recalled(_, left) | :abandoned(_, _, left) => left > 0
    else => is_under_challenge(old @entries)
  }

  claim challenges_in(@entries)
    == challenges_in(old @entries) + if event is :challenged(_) { 1 } else { 0 }
  claim sat_through(@entries) == match event {
    :challenged(_) => 0
    :digressed(_, _) | :closed(_, _) => sat_through(old @entries) + 1
    else => sat_through(old @entries)
  }

  claim idle_subjects(@entries)
    == if @elapsed > old @elapsed or event is :warned(:wasting_time, _) {
      0
    } else {
      idle_subjects(old @entries) + if raises_a_subject(event) { 1 } else { 0 }
    }

  claim divisions_in(@entries)
    == divisions_in(old @entries) + if event is :divided(_, _) { 1 } else { 0 }
  claim if (old self).are_sides_declared()
      and event is not :digressed(_, _) | :closed(_, _) | :recalled(_, _) {
    @are_sides_declared()
  }

  claim @warnings() == old @warnings() + if event is :warned(_, _) { 1 } else { 0 }
  claim if is_new(event, old @entries) { @elapsed > old @elapsed } else { @elapsed == old @elapsed }

  is_fresh = event.material() is some(material) and not @has_heard(material)
  minutes = if is_fresh { event.minutes_if_new(@open.size) } else { 0 }
  @entries.push(Entry { event, at: @elapsed, minutes, depth: @open.size })
  @elapsed += minutes
  match event {
    :digressed(_, to) => @open.push(to)
    :closed(_, _) | :recalled(_, _) | :abandoned(_, _, _) => _ = @open.pop()
    else => {}
  }
}

fn Event.material(self) -> Material? {
  match self {
    :digressed(_, to) => :opening(to)
    :closed(subject, _) | :recalled(subject, _) => :ending(subject)
    :intervened(listener) => :intervention(listener)
    else => none
  }
}

// Risk is what pays: a deep digression lasts longer, and so does an ending that the Chair asked
// for.
fn Event.minutes_if_new(self, depth: Size) -> Int {
  match self {
    :digressed(_, _) => 2 + depth
    :closed(_, _) => 1
    :recalled(_, _) => 3
    :intervened(_) => 7
    else => 0
  }
}

fn Record.has_heard(self, material: Material) -> Bool {
  @entries.any(entry => entry.event.material() == material)
}

pub fn Record.first_heard_at(self, subject: Subject) -> Int? {
  @entries.first_where(entry => entry.event.material() == :opening(subject))?.at
}

pub fn Record.has_opened(self, subject: Subject) -> Bool {
  claim result == any entry in @entries { opens(entry.event, subject) }

  @has_heard(:opening(subject))
}

pub fn Record.has_heard_from(self, listener: Listener) -> Bool {
  @has_heard(:intervention(listener))
}

// Was this anecdote abandoned, without the speaker ever finishing it or being on the way to?
pub fn Record.is_loose_end(self, subject: Subject) -> Bool {
  @entries.any(entry => entry.event is :abandoned(dropped, _, _) and dropped == subject)
    and not @has_heard(:ending(subject))
    and not @open.has(subject)
}

pub fn Record.subject(self) -> Subject { @open.last() else :bandstand }

// Has the speaker yet to finish with this subject? That's always so of the bandstand.
pub fn Record.is_on(self, subject: Subject) -> Bool { subject == :bandstand or @open.has(subject) }

pub fn Record.ways_on(self) -> List<Subject> { links.ways_on(@subject(), @open) }

// Returns the subjects that a two-link move or a hint has to go round.
pub fn Record.barred_on_way_to(self, goal: Subject) -> List<Subject> {
  claim result == barred(goal, @open, @deal)

  deal = @deal else return @open
  @open + deal.sores.filter(sore => sore != goal)
}

// Returns the subject that closing the latest digression would go back to.
pub fn Record.outer_subject(self) -> Subject { @open.get(@open.size - 2) else :bandstand }

pub fn Record.warnings(self) -> Size { @entries.count(entry => entry.event is :warned(_, _)) }

pub fn Record.side_of(self, waverer: Waverer) -> Side {
  claim result
    == if @deal is some(deal) { side_earned(waverer, @entries, deal) } else { :undecided }

  deal = @deal else return :undecided
  if @has_heard(:opening(deal.sore_of(waverer))) { return :against }

  if @has_heard(:ending(deal.pet_of(waverer))) { :friend } else { :undecided }
}

pub fn Record.friends(self) -> List<Waverer> {
  claim if @deal is some(deal) { result == friends_earned(@entries, deal) }

  Waverer.all.filter(waverer => @side_of(waverer) == :friend)
}

// Returns a change of side that a waverer has yet to speak up about.
pub fn Record.change_of_side(self) -> Event? {
  claim (result is none) == @are_sides_declared()
  claim if result is some(event) {
    event is :befriended(_, _) | :offended(_, _) and is_accurate(event, @entries, @deal)
  }

  deal = try @deal
  for waverer in Waverer.all {
    change: Event = match @side_of(waverer) {
      :undecided => continue
      :friend => :befriended(waverer, deal.pet_of(waverer))
      :against => :offended(waverer, deal.sore_of(waverer))
    }

    if not @entries.any(entry => entry.event == change) { return change }
  }

  none
}

// Returns the first division that hasn't been held, even if its time has passed.
pub fn Record.next_division(self) -> Division? {
  if @deal is none { return none }

  Division.all.get(@entries.count(entry => entry.event is :divided(_, _)))
}

// Returns none while the meeting is still going on. A lost division settles it, ahead of the
// adjournment.
pub fn Record.outcome(self) -> Outcome? {
  last = try @entries.last()
  match last.event {
    :adjourned(outcome, _) => outcome
    :divided(division, friends) if not division.is_survived_with(friends) => :outvoted
    else => none
  }
}
