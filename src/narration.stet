// What the player hears and sees while the meeting goes on.
import ./anecdotes
import ./layout
import ./links
import ./listeners { Listener }
import ./meeting { Meeting }
import ./okafor { Note }
import ./record {
  Division, Entry, Heckle, Offence, Outcome, Record, Refusal, max_warnings, minutes_to_midnight,
}
import ./subjects { Subject, names_of }
import ./waverers { Deal, Side, Waverer, roll_call }

const margin = 13

const rules = """
  A subject   Digress to it. If it is two links away, you open the subject in
              between as well, which may bring the Chair in unannounced. The
              deeper you go, the longer each one lasts. Repeats earn nothing.
  anyway      Finish your latest digression in a hurry, and go back one. You
              can also close it by name: type close and its subject, or type
              back to and the subject before it.
  sit down    Give up. (Type help to see this again.)

  When the Chair demands relevance, name your open digressions from memory,
  latest first, one to a line or several on one line. He stops a list at its
  first wrong answer. If you forget, type pass on a line of its own.
  Always name the one that you are closing, even after back to.
  No scrolling back! A wrong answer draws a warning, and so do three subjects
  in a row that earn nothing. Three warnings, and you must sit down.
  """

const rematch_rules = """
  In a rematch, Stubbs forces a division at 10:00, 11:00 and 11:30 pm, or as
  soon after as a challenge is over. You need 1, 2 and then 3 friends, or the
  bandstand is lost. Four waverers each have a pet subject and a sore one.
  Finish the anecdote about a pet, by a right answer or unprompted, and its
  waverer is your friend. Open a sore subject, and its waverer is against you
  for good. Two-link moves and hints go round the sore subjects, so you will
  open one only by naming it. Type friends to see where everybody stands.
  """

const scene = "Much Dawdling Town Council, nine at night. Councillor Stubbs has moved that the "
  + "bandstand be pulled down for a car park, and he has the votes. But his motion expires at "
  + "midnight, and nobody can vote while you, Councillor Ambler, are on your feet."

const rematch_scene = "Much Dawdling Town Council, nine at night, again. Councillor Stubbs has "
  + "brought back his motion to pull down the bandstand, and again it expires at midnight. But this "
  + "time he has read the standing orders, and will move that you, Councillor Ambler, be no longer "
  + "heard. Four new councillors have yet to make up their minds."

pub fn introduction(record: Record) -> Text {
  briefing = match record.deal {
    none => [layout.paragraph(scene), help(record)].join("\n\n")
    some(deal) => [layout.paragraph(rematch_scene), help(record), sides(record, deal)].join("\n\n")
  }

  ["WHICH REMINDS ME, CHAIRMAN", briefing, says("YOU", "I shall be brief, Chairman.")].join("\n\n")
}

pub fn help(record: Record) -> Text {
  if record.deal is none { rules } else { "{rules}\n\n{rematch_rules}" }
}

table stance(side: Side) -> Str {
  :undecided => "undecided"
  :friend    => "your friend"
  :against   => "against you"
}

pub fn sides(record: Record, deal: Deal) -> Text {
  rows = Waverer.all.map(who => {
    row(
      who.full_name,
      deal.pet_of(who).full_name,
      deal.sore_of(who).full_name,
      stance(record.side_of(who)),
    )
  })

  "{row("Waverer", "Pet", "Sore subject", "Side")}\n{rows.join("\n")}"
}

fn row(waverer: Str, pet: Str, sore: Str, side: Str) -> Text {
  "{waverer.pad_end(17)}{pet.pad_end(17)}{sore.pad_end(17)}{side}"
}

pub fn rematch_offer() -> Text {
  "Stubbs has sent for the standing orders. For a harder night, try --rematch."
}

pub fn minutes_not_ready() -> Text {
  says("CLERK", "The minutes will be read at the end, Councillor. I am missing nothing.")
}

pub fn minutes_ready() -> Text { "The Clerk clears her throat. Press Enter for the minutes." }

pub fn one_at_a_time() -> Text { aside("One subject at a time, Councillor.") }

pub fn too_many_answers(open_count: Size) -> Text {
  aside("You have only {open_count.with_noun("digression")} open, Councillor. Try again.")
}

pub fn rest_unheard() -> Text {
  aside("The Chair stopped you there. The rest was not heard.")
}

pub fn prompt(meeting: Meeting, note: Note?) -> Text {
  record = meeting.record
  left = (minutes_to_midnight - record.elapsed).with_noun("minute")
  warnings = "warnings {record.warnings()}/{max_warnings}"
  status = "[{layout.clock(record.elapsed)} | {left} to go | {record.open.size} deep | {warnings}]"
    + support(record)
  if meeting.is_challenged { return "{status}\nWhich digression do you close?" }

  omen = if meeting.is_challenge_near() {
    "The Chair is eyeing his gavel, but has not stopped you yet.\n"
  } else {
    ""
  }

  advice = if note is some(passed) { "{read_note(passed)}\n" } else { "" }
  "{status}\n{omen}{advice}{layout.paragraph(suggestions(meeting))}"
}

fn support(record: Record) -> Text {
  if record.deal is none { return "" }

  friends = record.friends().size.with_noun("friend")
  next = record.next_division() else return "\n[{friends}]"
  "\n[{friends} | the {layout.clock(next.at)} division needs {next.needed}]"
}

fn read_note(note: Note) -> Text {
  words = match note {
    :win_over(who, pet) =>
      "Get onto {pet.full_name}, and finish the story. {who.full_name} is wavering."
    :set_off(who) => "Get onto {who.weakness.full_name}. {who.full_name} won't be able to resist."
  }

  layout.paragraph("Cllr Okafor passes you a note: \"{words}\"")
}

fn suggestions(meeting: Meeting) -> Text {
  record = meeting.record
  names = record.ways_on().map(subject => marked_name(subject, record))
  here = "You are on {record.subject().full_name}"
  if names.is_empty() { return "{here}, a dead end. Say anyway." }

  "{here}, which reminds you of: {names.join(", ")}."
}

fn marked_name(subject: Subject, record: Record) -> Text {
  var marks = List<Text>()
  if record.has_opened(subject) { marks.push("again") }
  if record.deal is some(deal) {
    for waverer in Waverer.all {
      if deal.sore_of(waverer) == subject { marks.push("{waverer.full_name}'s sore subject") }
      if deal.pet_of(waverer) == subject and record.side_of(waverer) == :undecided {
        marks.push("{waverer.full_name}'s pet")
      }
    }
  }

  if marks.is_empty() { subject.full_name } else { "{subject.full_name} ({marks.join("; ")})" }
}

// `turn` is the entry's place in the record, which varies the wording.
pub fn narrate(entry: Entry, turn: Size) -> Text {
  match entry.event {
    :digressed(from, to) => digression(from, to, entry.minutes, turn)
    :closed(subject, _) => closing(subject, entry.minutes)
    :refused(:unlinked(from, to, some(hint))) => {
      ruling = says("CHAIR", reason_for(:unlinked(from, to, hint)))
      "{ruling}\n{aside("Cllr Okafor, beside you, whispers: \"Try {hint.full_name} first.\"")}"
    }
    :refused(refusal) => says("CHAIR", reason_for(refusal))
    :muttered(_) => aside("You know nothing about that, but the Clerk writes it down. Try again.")
    :challenged(open_count) => says("CHAIR", challenge(open_count, turn))
    :recalled(subject, left) => {
      "{closing(subject, entry.minutes)}\n{says("CHAIR", "Correct. {tally(left, turn)}")}"
    }
    :abandoned(subject, answer, left) => {
      says("CHAIR", "{correction(subject, answer)} {tally(left, turn)}")
    }
    :heckled(listener, heckle) => says(listener.label, heckling(listener, heckle))
    :intervened(listener) => {
      "{says(listener.label, listener.speech())}\n{time_passes(entry.minutes, "gladly give way")}"
    }
    :warned(offence, number) => says("CHAIR", warning(offence, number))
    :befriended(waverer, pet) => {
      speech = says(waverer.label, waverer.pledge(pet.full_name))
      "{speech}\n{aside("{waverer.full_name} is now your friend.")}"
    }
    :offended(waverer, sore) => {
      speech = says(waverer.label, waverer.protest(sore.full_name))
      "{speech}\n{aside("{waverer.full_name} is now against you, for good.")}"
    }
    :divided(division, friends) => vote(division, friends)
    :adjourned(outcome, still_open) => finale(outcome, still_open)
  }
}

const transitions: List<Text> = [
  "Which reminds me, Chairman, of",
  "And here I must touch on",
  "Which reminds me, Chairman, of",
  "Members will now be thinking, as I am, of",
  "Which brings me, unavoidably, to",
  "Which reminds me, Chairman, of",
  "I should be failing in my duty if I passed over",
]

const flourishes: List<Text> = [
  "enlarge on this",
  "supply the background",
  "try to remember whether it was a Tuesday",
  "spell the names for the Clerk",
  "demonstrate with the water jug",
  "do the voices",
  "anticipate three objections that nobody had",
  "talk while looking for your other glasses",
  "give the same figures again in metric",
  "pay tribute to all concerned",
  "correct yourself on a small point",
]

fn digression(from: Subject, to: Subject, minutes: Int, turn: Size) -> Text {
  fact = links.fact_linking(from, to) else panic("the record only holds digressions along links")
  start = "{transitions[turn % transitions.size]} {to.full_name}. {fact}"
  if minutes == 0 {
    return "{says("YOU", start)}\n{aside("They have heard this. No time passes.")}"
  }

  speech = says("YOU", "{start} {anecdotes.about(to).opening}")
  "{speech}\n{time_passes(minutes, flourishes[turn % flourishes.size])}"
}

fn closing(subject: Subject, minutes: Int) -> Text {
  if minutes == 0 {
    return says("YOU", "So much, once again, for {subject.full_name}.")
  }

  anecdote = anecdotes.about(subject)
  speech = says("YOU", "I was telling you about {anecdote.title}. {anecdote.ending}")
  "{speech}\n{time_passes(minutes, "let this sink in")}"
}

const demands: List<Text> = [
  "What has any of this to do with the bandstand?",
  "I was under the impression that we were discussing a bandstand.",
  "Relevance, Councillor!",
  "I have been very patient, and at one point asleep.",
  "Some of us have homes, Councillor.",
]

fn challenge(open_count: Size, turn: Size) -> Text {
  "ORDER! {demands[turn % demands.size]} You have {open_count.with_noun("digression")} open. Close "
    + if open_count == 1 { "it, by name." } else { "them by name, latest first." }
}

fn correction(subject: Subject, answer: Subject?) -> Text {
  denial = if answer is some(wrong) {
    "Not {wrong.full_name}, no."
  } else {
    "Then I shall tell you."
  }

  "{denial} You were on {subject.full_name}, and I rule that digression abandoned."
}

const concessions: List<Text> = [
  "It is much as we left it.",
  "I had rather hoped that we would not be.",
  "Do try to stay here.",
]

fn tally(left: Size, turn: Size) -> Text {
  if left > 0 { return "That leaves {left}." }

  "We are back at the bandstand. {concessions[turn % concessions.size]}"
}

fn reason_for(refusal: Refusal) -> Text {
  match refusal {
    :unlinked(from, to, _) => "Order! It is too far from {from.full_name} to {to.full_name}."
    :already_on(subject) => "You have not yet finished with {subject.full_name}, Councillor."
    :nothing_open => "There is nothing to close. You are, for once, speaking to the motion."
    :out_of_turn(_) => "Digressions are closed one at a time, Councillor, latest first."
    :not_open(_) => "There is no such digression to close, Councillor."
    :nothing_asked => "I have not asked you anything, Councillor. Yet."
    :name_required => "\"Anyway\" will not do, Councillor. Name the digression."
  }
}

fn heckling(listener: Listener, heckle: Heckle) -> Text {
  match heckle {
    :repetition(subject, at) => complaint(listener, subject.full_name, layout.clock(at))
    :loose_end(subject) => demand(listener, subject.full_name, anecdotes.about(subject).question)
  }
}

fn complaint(listener: Listener, name: Str, time: Str) -> Text {
  match listener {
    :stubbs => "Repetition! We had {name} at {time}, and I didn't like it then!"
    :major => "We took {name} at {time}! Those are our own footprints!"
    :mrs_pell => "You did {name} at {time}, dear. I was turning the heel."
    :reporter => "I've already got {name} at {time}. Shall I just put ditto?"
  }
}

fn demand(listener: Listener, name: Str, question: Str) -> Text {
  match listener {
    :stubbs => "Not that I care, but you never finished with {name}. {question}"
    :major => "One does not leave an anecdote in the field! Go back for {name}! {question}"
    :mrs_pell => "I shan't sleep until I know about {name}, dear. {question}"
    :reporter => "I have half a paragraph here on {name}. {question}"
  }
}

fn warning(offence: Offence, number: Size) -> Text {
  reason = match offence {
    :lost_thread => "losing your thread"
    :wasting_time => "saying nothing, even by your standards"
  }

  "That is warning {number} of {max_warnings}, for {reason}."
}

table motion(division: Division) -> Str {
  :first  => "Standing Order 31, Chairman. I've had it laminated."
  :second => "Standing Order 31(b). There's a (b), Chairman. I turned over."
  :third  => "Standing Order 31(c), which was last used on a horse."
}

fn vote(division: Division, friends: [Waverer]) -> Text {
  proposal = says("STUBBS", "{motion(division)} I move that Councillor Ambler be no longer heard.")
  count = "Councillor, you need {division.needed.with_noun("friend")} and have {friends.size}."
  ruling = if division.is_survived_with(friends) {
    "You may go on, I am sorry to say."
  } else {
    "The ayes have it."
  }

  "{proposal}\n{says("CHAIR", "Division! For hearing more: {roll_call(friends)}. {count} {ruling}")}"
}

fn finale(outcome: Outcome, still_open: [Subject]) -> Text {
  unfinished = if still_open.is_empty() {
    "You leave no digression open."
  } else {
    "You leave open, latest first: {names_of(still_open.reversed())}."
  }

  defeat = "{aside("You sit down. The vote takes nine seconds.")}\n\nTHE BANDSTAND IS LOST."
  match outcome {
    :saved => [
      aside("Across the square, the church clock has struck twelve."),
      says("CHAIR", "The motion has expired. So, very nearly, have I. {unfinished}"),
      says("YOU", "And now, Chairman, to my second point."),
      "\nTHE BANDSTAND IS SAVED.",
    ].join("\n")
    :sat_down => "{says("CHAIR", "Have you finished? Good heavens. {unfinished}")}\n{defeat}"
    :silenced => "{says("CHAIR", "You will be heard no further. {unfinished}")}\n{defeat}"
    :outvoted => [
      says("CHAIR", "You are no longer heard. It is even nicer than I had imagined. {unfinished}"),
      says("STUBBS", "No hard feelings, Ambler. I've had the bulldozer ticking over since eight."),
      aside("You carry on for a while, but only your lips are in order."),
      "\nTHE BANDSTAND IS LOST.",
    ].join("\n")
  }
}

fn time_passes(minutes: Int, activity: Str) -> Text {
  aside("For {minutes.with_noun("minute")}, you {activity}.")
}

fn says(speaker: Str, words: Str) -> Text { layout.labelled("{speaker}:", margin, words) }

fn aside(words: Str) -> Text { layout.labelled("", margin, "({words})") }
