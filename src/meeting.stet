// The rules of the game: what each of the player's moves leads to.
import random
import ./links
import ./listeners { Listener }
import ./record { Entry, Event, Offence, Outcome, Record, max_warnings, minutes_to_midnight }
import ./subjects { Subject }
import ./waverers { Deal }

part meeting_terms

pub type Move =
  | name(Subject)
  | anyway
  | close(Subject)    // closes by name, and never opens anything
  | back_to(Subject)  // the same, but digresses to a subject that the speaker isn't on
  | pass
  | mutter(Text)
  | sit_down

// What the Chair does with a list of subjects.
pub type Reception =
  | heard        // to its end, or until midnight
  | interrupted  // at a wrong answer that had more names after it
  | too_long     // turned away, since fewer digressions are open
  | not_asked    // turned away, since there's no challenge

// Before his first challenge, the Chair lets at least this many digressions be opened or closed, so
// a two-link move counts twice. He tires, so it's one more each time.
const first_patience = 3

// Naming this many subjects in a row without earning any time draws a warning.
const max_idle_moves = 3

// After one new digression in this many, somebody brings up an abandoned anecdote.
const nagging_odds = 3

pub type Meeting {
  pub readonly record: Record,
  pub readonly is_challenged: Bool = false,
  pub readonly challenges: Size = 0,
  patience: Int,  // how many more digressions may be opened or closed before the next challenge
  idle_moves: Int = 0,
  rng: random.Rng,
}
  claim @is_challenged == record.is_under_challenge(@record.entries)
  claim if @is_challenged { not @record.open.is_empty() and @patience > 0 }
  claim 0 <= @idle_moves < 3
  claim @challenges == record.challenges_in(@record.entries)

  // A repeat is always heckled, and a weakness always sets its listener off the first time.
  claim every i in 0..@record.entries.size { has_its_reaction(@record.entries, i) }

  // What the Chair has sat through and what he still will add up to the least, or to one more.
  claim 0
    <= @patience + record.sat_through(@record.entries) - record.least_patience(@record.entries)
    <= 1

// With a deal, it's a rematch.
pub fn Meeting.new(seed: Int, deal: Deal? = none) -> Meeting {
  claim result.is_awaiting_move() and result.record.entries.is_empty() and result.idle_moves == 0
  claim result.record.deal == deal

  var rng = random.new(seed)
  patience = draw_patience(edit rng, challenges: 0)
  Meeting { record: Record(deal), patience, rng }
}

fn draw_patience(edit rng: random.Rng, challenges: Int) -> Int {
  first_patience + challenges + rng.below(2)
}

pub fn Meeting.is_challenge_near(self) -> Bool {
  claim if result {
    record.sat_through(@record.entries) >= record.least_patience(@record.entries) - 1
  }

  @patience <= 1
}

pub fn Meeting.is_over(self) -> Bool { @record.outcome() is not none }

// What holds between one move and the next, though not partway through one.
pub spec fn Meeting.is_awaiting_move(self) -> Bool {
  @record.is_in_session()
    and @idle_moves <= record.idle_subjects(@record.entries)
    and (@patience > 0 or @record.open.is_empty())
    and is_up_to_date(self)
}

pub fn Meeting.play(edit self, move: Move) {
  require not @is_over()
  proved require @is_awaiting_move()
  claim @is_over() or @is_awaiting_move()

  // The bandstand is saved as soon as it's midnight, and not before.
  claim (@record.outcome() == :saved) == (@record.elapsed >= 180)

  // It's lost as soon as there's a third warning or the speaker sits down. The only other way is a
  // division, which the record allows just if it had too few friends.
  claim (@record.outcome() == :silenced) == (@record.warnings() == 3)
  claim (@record.outcome() == :sat_down) == (move == :sit_down)
  claim if @is_over() { is_adjourned(@record) }

  // No change of side goes unannounced, even on the move that ends the meeting.
  claim @record.are_sides_declared()

  // A move that brings a challenge, or leaves one on, holds no division.
  claim if @is_challenged { holds_no_division(old @record, @record) }

  // A sore subject is opened only by naming it.
  claim if @record.deal is some(deal) {
    every sore in deal.sores {
      if @record.open.has(sore) and not (old @record.open).has(sore) {
        move == :name(sore) or move == :back_to(sore)
      }
    }
  }

  // Outside a challenge, a linked subject that isn't open is always allowed.
  claim if not old @is_challenged and raised_subject(old @record, move) is some(subject) {
    if (old @record.ways_on()).has(subject) { @record.open == old @record.open + [subject] }
  }

  // One that's two links away opens the subject in between too, and any other is refused.
  claim if not old @is_challenged and raised_subject(old @record, move) is some(subject) {
    is_raised(old @record, subject, @record)
  }

  // Every answer is judged fairly, a pass is a wrong one, and the challenge goes on until nothing
  // is open.
  claim if old @is_challenged { is_judged(old self, move, self) }

  // Outside a challenge, anyway closes the latest digression. So does a closing line that names it,
  // or the subject that it goes back to.
  claim if not old @is_challenged and means_anyway(old @record, move) {
    old @record.open.is_empty() or closes_latest(old @record, @record)
  }

  // Whatever is named, trying to close never loses more than the latest or draws a warning.
  claim if not old @is_challenged and tries_to_close(old @record, move) {
    closes_latest_or_nothing(old @record, @record) and @record.warnings() == old @record.warnings()
  }

  // A close never opens a digression, in a challenge or outside one.
  claim if move is :close(_) { closes_latest_or_nothing(old @record, @record) }

  // Nor does any move in a challenge.
  claim if old @is_challenged { opens_nothing(old @record, @record) }

  // An unknown line is minuted, and so is a pass that's out of place or a refused attempt to
  // close. Nothing else happens: no time, no warning, and no step towards a challenge or out of
  // one.
  claim if harmless_event(old self, move) is some(event) { only_notes(old self, event, self) }

  // Sitting down just ends the meeting.
  claim if move == :sit_down {
    only_notes(old self, :adjourned(:sat_down, old @record.open), self)
  }

  // The move is entered first, and nothing that the speaker didn't do is entered after it.
  claim @record.continues(old @record) and invents_nothing_past_move(old @record, @record)

  // The record allows no challenge that's early, and this allows none to be late.
  claim @is_over()
    or @record.open.is_empty()
    or record.sat_through(@record.entries) <= record.least_patience(@record.entries)

  // Outside a challenge, a warning is for the third idle move in a row, and for nothing else.
  claim counts_idle_moves(old self, move, self)
  claim if not old @is_challenged { warns_of_idling(old self, move, self) }

  started_at = @record.elapsed
  if @is_challenged { @reply(move) } else { @speak(move) }
  if @record.elapsed > started_at { @idle_moves = 0 }
  @end_turn(is_sitting_down: move == :sit_down)
}

// Plays each answer as a move of its own, as far as the first wrong one.
pub fn Meeting.play_list(edit self, answers: [Subject]) -> Reception {
  require not @is_over()
  proved require @is_awaiting_move()
  claim @is_over() or @is_awaiting_move()

  // A list is turned away just if there's no challenge or it's too long, and that changes nothing.
  claim (result == :not_asked) == not old @is_challenged
  claim (result == :too_long) == (old @is_challenged and answers.size > old @record.open.size)
  claim if result is :not_asked | :too_long { identical(self, old self) }

  // Any other is heard in order, as far as its first wrong answer or midnight.
  claim if result is :heard | :interrupted {
    is_list_judged(old @record, answers, @record, is_interrupted: result == :interrupted)
      and @is_challenged == not @record.open.is_empty()
  }

  // Whatever it names, a list draws one warning at most, and opens nothing.
  claim @record.warnings() <= old @record.warnings() + 1
  claim @record.continues(old @record) and opens_nothing(old @record, @record)

  if not @is_challenged { return :not_asked }
  if answers.size > @record.open.size { return :too_long }

  for index, answer in answers {
    invariant @record.continues(old @record) and opens_nothing(old @record, @record)
    invariant @record.open == (old @record.open)[..old @record.open.size - index]
    invariant @is_awaiting_move() and @is_challenged == not @record.open.is_empty()
    invariant @record.warnings() == old @record.warnings() + mistakes(old @record, answers, index)
    invariant are_right(old @record, answers, min(index, answers.size - 1))

    spec before = @record
    is_right = answer == @record.subject()
    @play(:name(answer))
    if not is_right and index < answers.size - 1 { return :interrupted }
    if @is_over() {
      // No division is held in a challenge, so only midnight cuts a right list short.
      prove if index < answers.size - 1 { @record.elapsed >= 180 } by {
        prove @is_challenged and holds_no_division(before, @record)
        prove @record.outcome() != :outvoted
      }

      break
    }
  }

  :heard
}

fn Meeting.speak(edit self, move: Move) {
  require not @is_challenged
  proved require @is_awaiting_move()
  claim @record.outcome() is none and @record.elapsed >= old @record.elapsed
  claim @record.continues(old @record)
  claim if harmless_event(old self, move) is some(event) { only_notes(old self, event, self) }
  claim if means_anyway(old @record, move) and not old @record.open.is_empty() {
    closes_latest(old @record, @record)
  }

  claim warns_of_idling(old self, move, self)
  claim invents_nothing_past_move(old @record, @record)
  claim if @record.elapsed == old @record.elapsed {
    counts_idle_moves(old self, move, self) and @idle_moves <= record.idle_subjects(@record.entries)
  }

  claim if move == :sit_down { identical(self, old self) }
  claim holds_no_division(old @record, @record)
  claim if raised_subject(old @record, move) is some(subject) {
    is_raised(old @record, subject, @record)
  }

  match move {
    :name(subject) => @try_subject(subject)
    :anyway => @wind_up()
    :back_to(subject) if not @record.is_on(subject) => @try_subject(subject)
    :close(subject) | :back_to(subject) => @close_by_name(subject)
    :pass => @record.enter(:refused(:nothing_asked))
    :mutter(words) => @record.enter(:muttered(words))
    :sit_down => {}
  }
}

fn Meeting.reply(edit self, move: Move) {
  require @is_challenged
  proved require @record.is_in_session()
  claim @record.outcome() is none and @idle_moves == old @idle_moves
  claim has_idled(old @record, @record, at_least: 0)
  claim if move == :sit_down { identical(self, old self) }
  claim @record.continues(old @record) and is_judged(old self, move, self)
  claim holds_no_division(old @record, @record) and opens_nothing(old @record, @record)
  claim invents_nothing_past_move(old @record, @record)
  claim if harmless_event(old self, move) is some(event) { only_notes(old self, event, self) }

  match move {
    :name(subject) | :close(subject) | :back_to(subject) => @answer(subject)
    :pass => @answer(none)
    :anyway => @record.enter(:refused(:name_required))
    :mutter(words) => @record.enter(:muttered(words))
    :sit_down => {}
  }
}

fn Meeting.end_turn(edit self, is_sitting_down: Bool) {
  proved require @record.outcome() is none and (@is_awaiting_move() or not is_sitting_down)
  proved require @idle_moves <= record.idle_subjects(@record.entries)
  claim @is_over() or @is_awaiting_move()
  claim @record.elapsed == old @record.elapsed and @idle_moves == old @idle_moves
  claim (@record.outcome() == :saved) == (@record.elapsed >= 180)
  claim (@record.outcome() == :silenced) == (@record.warnings() == 3)
  claim (@record.outcome() == :sat_down) == is_sitting_down
  claim @record.continues(old @record) and @record.open == old @record.open
  claim @record.warnings() == old @record.warnings() and opens_nothing(old @record, @record)
  claim @is_challenged or not old @is_challenged
  claim @record.are_sides_declared() and (is_adjourned(@record) or not @is_over())
  claim if @is_challenged { holds_no_division(old @record, @record) }
  claim invents_nothing(old @record, @record)
  claim if is_sitting_down {
    only_notes(old self, :adjourned(:sat_down, old @record.open), self)
  } else if (old self).is_awaiting_move() {
    identical(self, old self)
  }

  @hear_waverers()
  if @record.elapsed >= minutes_to_midnight {
    @adjourn(:saved)
  } else if is_sitting_down {
    @adjourn(:sat_down)
  } else if @record.warnings() >= max_warnings {
    @adjourn(:silenced)
  } else if @patience <= 0 and not @record.open.is_empty() {
    @challenge()
  } else if not @is_challenged {
    @hold_divisions()
  }
}

fn Meeting.hear_waverers(edit self) {
  proved require @record.outcome() is none
  claim @record.outcome() is none and @record.are_sides_declared()
  claim leaves_the_speech_alone(old self, self) and holds_no_division(old @record, @record)
  claim if (old @record).are_sides_declared() { identical(self, old self) }

  while @record.change_of_side() is some(change) { @record.enter(change) }
}

fn Meeting.hold_divisions(edit self) {
  proved require @record.is_in_session() and not @is_challenged and @record.are_sides_declared()
  claim leaves_the_speech_alone(old self, self) and @record.are_sides_declared()
  claim if @is_over() {
    @record.outcome() == :outvoted and is_adjourned(@record)
  } else {
    is_up_to_date(self)
  }

  claim if is_up_to_date(old self) { identical(self, old self) }

  while @record.next_division() is some(division) and @record.elapsed >= division.at {
    invariant @record.outcome() is none and @record.are_sides_declared()
    invariant leaves_the_speech_alone(old self, self)
    invariant if is_up_to_date(old self) { identical(self, old self) }

    @record.enter(:divided(division, @record.friends()))
    if @record.outcome() == :outvoted { return @adjourn(:outvoted) }
  }
}

fn Meeting.try_subject(edit self, subject: Subject) {
  proved require @is_awaiting_move() and not @is_challenged

  started_at = @record.elapsed
  @raise(subject)
  if @record.elapsed == started_at { @count_idle_move() }
}

fn Meeting.raise(edit self, subject: Subject) {
  proved require @record.is_in_session() and not @is_challenged
  claim not @is_challenged and @record.outcome() is none
  claim has_idled(old @record, @record, at_least: 1) and @idle_moves == old @idle_moves
  claim @record.continues(old @record) and @record.warnings() == old @record.warnings()
  claim is_raised(old @record, subject, @record)
  claim invents_nothing_past_move(old @record, @record)
  claim holds_no_division(old @record, @record)

  from = @record.subject()
  if @record.is_on(subject) {
    @record.enter(:refused(:already_on(subject)))
  } else if links.are_linked(from, subject) {
    @digress(subject)
  } else if @stepping_stone(subject) is some(stone) {
    @digress(stone)
    if @record.elapsed < minutes_to_midnight { @digress(subject) }
  } else {
    hint = links.first_step(from, subject, @record.barred_on_way_to(subject))
    @record.enter(:refused(:unlinked(from, subject, hint)))
  }
}

// Finds a subject that's linked both to the current one and to `goal`, and a new one if it can.
fn Meeting.stepping_stone(self, goal: Subject) -> Subject? {
  claim if result is some(stone) {
    is_best_stone(@record, stone, goal)
  } else {
    every other: Subject { not leads_on_to(@record, other, goal) }
  }

  ways = links.ways_on(@record.subject(), @record.barred_on_way_to(goal))
  stones = ways.filter(way => links.are_linked(way, goal))
  stones.min_by(stone => @record.has_opened(stone))
}

fn Meeting.digress(edit self, subject: Subject) {
  proved require @record.is_in_session() and not @is_challenged
  proved require links.are_linked(@record.subject(), subject)
  proved require subject != :bandstand and not @record.open.has(subject)
  claim @record.open == old @record.open + [subject] and @record.outcome() is none
  claim not @is_challenged and @record.warnings() == old @record.warnings()
  claim @record.continues(old @record)
  claim invents_nothing(old @record, @record)
  claim first_event(old @record, @record) == :digressed(old @record.subject(), subject)
  claim has_idled(old @record, @record, at_least: 1) and @idle_moves == old @idle_moves
  claim holds_no_division(old @record, @record)

  heard_at = @record.first_heard_at(subject)
  @record.enter(:digressed(@record.subject(), subject))
  @patience -= 1
  if heard_at is some(at) {
    heckler = pick_heckler(edit @rng)
    @record.enter(:heckled(heckler, :repetition(subject, at)))
  } else if Listener.all.first_where(listener => listener.weakness == subject) is some(listener) {
    @record.enter(:intervened(listener))
  } else if @rng.below(nagging_odds) == 0 {
    loose_ends = Subject.all.filter(other => @record.is_loose_end(other))
    if @rng.choice(loose_ends) is some(loose_end) { @nag_about(loose_end) }
  }
}

fn Meeting.nag_about(edit self, subject: Subject) {
  proved require @record.outcome() is none
  claim @record.continues(old @record) and @record.open == old @record.open
  claim @record.warnings() == old @record.warnings()
  claim @record.outcome() is none and @record.elapsed == old @record.elapsed
  claim invents_nothing(old @record, @record)
  claim has_idled(old @record, @record, at_least: 0)
  claim holds_no_division(old @record, @record) and opens_nothing(old @record, @record)

  if not @record.is_loose_end(subject) { return }

  heckler = pick_heckler(edit @rng)
  @record.enter(:heckled(heckler, :loose_end(subject)))
}

fn pick_heckler(edit rng: random.Rng) -> Listener { Listener.all[rng.below(Listener.all.size)] }

fn Meeting.wind_up(edit self) {
  require not @is_challenged
  proved require @record.is_in_session()

  if @record.open.is_empty() {
    @record.enter(:refused(:nothing_open))
  } else {
    @record.enter(:closed(@record.subject(), @record.outer_subject()))
    @patience -= 1
  }
}

// The speaker may name either the latest digression or the subject that it goes back to.
fn Meeting.close_by_name(edit self, subject: Subject) {
  proved require @record.is_in_session() and not @is_challenged

  if subject == @record.subject() or subject == @record.outer_subject() {
    @wind_up()
  } else if @record.is_on(subject) {
    @record.enter(:refused(:out_of_turn(subject)))
  } else {
    @record.enter(:refused(:not_open(subject)))
  }
}

fn Meeting.challenge(edit self) {
  require not @record.open.is_empty()
  proved require @record.is_in_session() and not @is_challenged and @patience <= 0

  @record.enter(:challenged(@record.open.size))
  @is_challenged = true
  @challenges += 1
  @patience = draw_patience(edit @rng, @challenges)
}

fn Meeting.answer(edit self, answer: Subject?) {
  require @is_challenged
  proved require @record.is_in_session()
  claim is_fair(old @record, answer, @record) and @record.outcome() is none
  claim @is_challenged == not @record.open.is_empty() and @record.continues(old @record)
  claim invents_nothing_past_move(old @record, @record)
  claim has_idled(old @record, @record, at_least: 0)
  claim holds_no_division(old @record, @record) and opens_nothing(old @record, @record)

  due = @record.subject()
  left = @record.open.size - 1
  @record.enter(if answer == due { :recalled(due, left) } else { :abandoned(due, answer, left) })
  @is_challenged = left > 0
  if answer != due {
    @warn(:lost_thread)
    @nag_about(due)
  }
}

fn Meeting.count_idle_move(edit self) {
  proved require @record.is_in_session() and @idle_moves < record.idle_subjects(@record.entries)

  @idle_moves += 1
  if @idle_moves == max_idle_moves {
    @idle_moves = 0
    @warn(:wasting_time)
  }
}

fn Meeting.warn(edit self, offence: Offence) {
  proved require @record.is_in_session() and record.has_offended(offence, @record.entries)

  @record.enter(:warned(offence, @record.warnings() + 1))
}

fn Meeting.adjourn(edit self, outcome: Outcome) {
  proved require if outcome == :outvoted {
    record.has_lost_division(@record.entries)
  } else {
    @record.outcome() is none
  }

  proved require (outcome == :saved) == (@record.elapsed >= 180)
  proved require (outcome == :silenced) == (@record.warnings() >= 3)

  @record.enter(:adjourned(outcome, @record.open))
}
