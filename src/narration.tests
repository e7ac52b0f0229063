import random
import ./games { known_deal, latest_first, new_meeting, one_line, random_game, time_of_day }
import ./meeting { Move }
import ./okafor { Okafor }
import ./record { Event }

// Checks the facts in what's said against a list of open digressions that's kept here.
fn check_ruling(event: Event, said: Str, open: [Subject]) {
  here = (open.last() else Subject.bandstand).full_name
  rest = if open.size > 1 {
    "That leaves {open.size - 1}."
  } else {
    "We are back at the bandstand."
  }

  expect said.contains("CHAIR: Correct.") == (event is :recalled(_, _))
  match event {
    :challenged(_) => expect said.contains("You have {open.size} digression")
    :recalled(_, _) => expect said.contains("CHAIR: Correct. {rest}")
    :abandoned(_, answer, _) => {
      denial = if answer is some(wrong) {
        "Not {wrong.full_name}, no."
      } else {
        "Then I shall tell you."
      }

      ruling = "You were on {here}, and I rule that digression abandoned."
      expect said.starts_with("CHAIR: {denial} {ruling} {rest}")
    }
    :refused(:unlinked(_, to, hint)) => {
      whisper =
        hint.map(way => " (Cllr Okafor, beside you, whispers: \"Try {way.full_name} first.\")")
      expect said == "CHAIR: Order! It is too far from {here} to {to.full_name}.{whisper else ""}"
    }
    :refused(:already_on(subject)) =>
      expect said.contains("not yet finished with {subject.full_name},")
    :refused(:nothing_open) => expect said.contains("There is nothing to close.")
    :refused(:out_of_turn(_)) =>
      expect said == "CHAIR: Digressions are closed one at a time, Councillor, latest first."
    :refused(:not_open(_)) =>
      expect said == "CHAIR: There is no such digression to close, Councillor."
    :refused(:nothing_asked) => expect said.contains("I have not asked you anything")
    :refused(:name_required) => expect said.contains("Name the digression.")
    :warned(offence, number) => {
      reason = if offence == :lost_thread { "losing your thread" } else { "saying nothing" }
      expect said.contains("That is warning {number} of 3, for {reason}")
    }
    :divided(division, friends) => {
      needed = Int(division) + 1
      names = if friends.is_empty() {
        "nobody"
      } else {
        friends.map(who => who.full_name).join(", ")
      }

      expect said.starts_with("STUBBS:") and said.contains("be no longer heard. CHAIR: Division!")
      expect said.contains("For hearing more: {names}. Councillor, you need {needed} friend")
      ruling = if friends.size >= needed { "You may go on" } else { "The ayes have it." }
      expect said.contains("and have {friends.size}. {ruling}")
    }
    :adjourned(outcome, _) => {
      listed = if open.is_empty() {
        "no digression open"
      } else {
        "open, latest first: {latest_first(open)}"
      }

      expect said.contains("You leave {listed}.")
      expect said.ends_with("THE BANDSTAND IS {if outcome == :saved { "SAVED" } else { "LOST" }}.")
      expect said.contains("heard no further") == (outcome == :silenced)
      expect said.contains("You are no longer heard.") == (outcome == :outvoted)
    }
    else => expect not said.contains("CHAIR:")
  }
}

// An anecdote is told, and time is said to pass, just when the entry earned some.
fn check_speech(entry: Entry, said: Str) {
  is_new = entry.minutes > 0
  expect said.contains("(For {entry.minutes} minute") == is_new
  match entry.event {
    :digressed(from, to) => {
      fact = links.fact_linking(from, to) else panic("there's no such link")
      expect said.contains("{to.full_name}. {fact}")
      expect said.contains(anecdotes.about(to).opening) == is_new
    }
    :closed(subject, _) | :recalled(subject, _) => {
      expect said.contains(anecdotes.about(subject).ending) == is_new
      expect is_new or said.contains("once again, for {subject.full_name}.")
    }
    :heckled(who, :repetition(subject, at)) => {
      expect said.starts_with(who.label)
        and said.contains("{subject.full_name} at {time_of_day(at)}")
    }
    :heckled(who, :loose_end(subject)) => {
      expect said.starts_with(who.label) and said.contains(subject.full_name)
      expect said.ends_with(anecdotes.about(subject).question)
    }
    :intervened(who) => expect said.starts_with("{who.label}: {who.speech()}")
    :befriended(who, pet) => {
      expect said.starts_with("{who.label}: {who.pledge(pet.full_name)}")
        and said.contains(pet.full_name)
      expect said.ends_with("({who.full_name} is now your friend.)")
    }
    :offended(who, sore) => {
      expect said.starts_with("{who.label}: {who.protest(sore.full_name)}")
        and said.contains(sore.full_name)
      expect said.ends_with("({who.full_name} is now against you, for good.)")
    }
    else => {}
  }
}

fn check_narration(seed: Int, is_rematch: Bool) {
  var open = List<Subject>()
  for turn, entry in random_game(seed, is_rematch).record.entries {
    said = one_line(narrate(entry, turn))
    check_ruling(entry.event, said, open)
    check_speech(entry, said)
    if entry.event is :digressed(_, to) { open.push(to) }
    if entry.event is :closed(_, _) | :recalled(_, _) | :abandoned(_, _, _) { _ = open.pop() }
  }
}

test "in any game, the rulings, heckles and speeches say what happened" (seed: Int) {
  check_narration(seed, is_rematch: false)
}

test "in any rematch, the rulings, heckles and speeches say what happened" (seed: Int) {
  check_narration(seed, is_rematch: true)
}

// minutes.tests checks that these games have every kind of event.
test "for every kind of event, the rulings, heckles and speeches say what happened" {
  is_rematch = each(false, true)
  for seed in 0..60 { check_narration(seed, is_rematch) }
}

test "the prompt shows when a challenge is close" {
  var meeting = Meeting(2)
  meeting.play(:name(:rain))
  expect not prompt(meeting, note: none).contains("eyeing his gavel")
  meeting.play(:name(:fog))
  expect prompt(meeting, note: none).contains("eyeing his gavel")
}

fn rematch_prompt(moves: [Move]) -> Text {
  var meeting = Meeting(2, known_deal)
  for move in moves { meeting.play(move) }
  one_line(prompt(meeting, note: none))
}

test "a rematch's prompt marks the sore subjects, even once they have done their harm" {
  expect rematch_prompt([:name(:rain)]).ends_with(
    "cricket (Cllr Wimbush's sore subject), drains, fog (Cllr Prewitt's sore subject), umbrellas."
  )
  expect rematch_prompt([:name(:fog), :anyway, :name(:rain), :name(:rain)])
    .contains("fog (again; Cllr Prewitt's sore subject)")
}

test "a rematch's prompt marks a pet just while that could win somebody" {
  abandoned: List<Move> = [:name(:drains), :name(:canal), :pass, :name(:drains), :name(:rain)]
  finished: List<Move> = [
    :name(:drains),
    :name(:canal),
    :name(:canal),
    :name(:drains),
    :name(:rain),
  ]
  lost: List<Move> = [:name(:deckchairs), :name(:cricket), :name(:rain), :name(:rain), :pass, :pass]
  back = [Move.name(:drains)]
  expect rematch_prompt(back).contains("the canal (Cllr Wimbush's pet),")
  expect rematch_prompt(abandoned + back).contains("the canal (again; Cllr Wimbush's pet),")
  expect rematch_prompt(finished + back).contains("the canal (again),")
  expect rematch_prompt(lost + back).contains("the canal, custard")
}

// Plays a rematch, and holds each prompt to what has been announced so far.
// Returns the kinds of prompt that it met.
fn check_prompts(seed: Int) -> Set<Text> {
  var meeting = new_meeting(seed, is_rematch: true), rng = random.new(seed), kinds = Set<Text>()
  var okafor = Okafor()
  deal = waverers.deal(seed)
  while not meeting.is_over() {
    events = meeting.record.entries.map(entry => entry.event)
    lost = Waverer.all.filter(who => events.has(:offended(who, deal.sore_of(who))))
    won = Waverer.all.filter(who => events.has(:befriended(who, deal.pet_of(who))))
    undecided = Waverer.all.filter(who => not lost.has(who) and not won.has(who))
    friends = won.count(who => not lost.has(who))
    next = match events.count(event => event is :divided(_, _)) {
      0 => " | the 10:00 pm division needs 1"
      1 => " | the 11:00 pm division needs 2"
      2 => " | the 11:30 pm division needs 3"
      else => ""
    }

    shown = one_line(prompt(meeting, okafor.pass_note(meeting)))
    expect shown.contains("] [{friends} friend{if friends == 1 { "" } else { "s" }}{next}]")
    kinds.add(next)
    if meeting.record.open.is_empty() {
      expect shown.contains("won't be able to resist")
        == (undecided.is_empty() and Listener.all.any(who => not events.has(:intervened(who))))
      expect undecided.is_empty() or undecided.any(who => {
        shown.contains(
          "Get onto {deal.pet_of(who).full_name}, and finish the story. {who.full_name} is"
        )
      })

      kinds.add("note {undecided.is_empty()}")
    }

    meeting.play(games.fair_move(meeting, edit rng))
  }

  kinds
}

test "in any rematch, the prompt has the friends, the next division and a useful note" (seed: Int) {
  _ = check_prompts(seed)
}

test "a rematch's prompt is right before each division, after the last, and with both kinds of note" {
  var kinds = Set<Text>()
  for seed in 0..20 { kinds.add_all(check_prompts(seed)) }
  expect kinds.size == 6
}
