// What the player hears and sees while the meeting goes on.
import ./anecdotes
import ./layout
import ./links
import ./meeting { Meeting }
import ./record { Entry, Event, Outcome, Refusal, minutes_to_midnight }
import ./subjects { Subject }

const margin = 13

const rules = """
  Type a subject    to digress. It has to be linked to the one that you're on.
                    The deeper you go, the longer each lasts. Repeats earn nothing.
  anyway            finishes your latest digression, and goes back one.
  help, sit down    show this again, or give up.
  """

pub fn introduction() -> Text {
  scene =
    "Much Dawdling Town Council, nine at night. Councillor Stubbs has moved that the bandstand "
      + "be pulled down for a car park, and he has the votes. But his motion expires at midnight, and "
      + "nobody can vote while you, Councillor Ambler, are on your feet."
  opening = says("YOU", "I shall be brief, Chairman.")
  ["WHICH REMINDS ME, CHAIRMAN", layout.paragraph(scene), rules, opening].join("\n\n")
}

pub fn help() -> Text { rules }

pub fn not_a_subject() -> Text {
  aside("You know nothing about that. Try another subject, or help.")
}

pub fn one_at_a_time() -> Text { aside("One subject at a time, Councillor.") }

pub fn prompt(meeting: Meeting) -> Text {
  record = meeting.record
  left = (minutes_to_midnight - record.elapsed).with_noun("minute")
  status = "[{layout.clock(record.elapsed)} | {left} to go | {record.open.size} deep]"
  "{status}\n{layout.paragraph(suggestions(meeting))}"
}

fn suggestions(meeting: Meeting) -> Text {
  record = meeting.record
  titles = links.neighbours(record.subject())
    .filter(subject => subject != :bandstand and not record.open.has(subject))
    .map(subject => if record.has_opened(subject) {
      "{subject.title} (again)"
    } else {
      subject.title
    })

  here = "You are on {record.subject().title}"
  if titles.is_empty() { return "{here}, a dead end. Say anyway." }

  "{here}, which reminds you of: {titles.join(", ")}."
}

// `turn` is the entry's place in the record, which varies the wording.
pub fn narrate(entry: Entry, turn: Size) -> Text {
  match entry.event {
    :digressed(from, to) => digression(from, to, entry.minutes, turn)
    :closed(subject, back_to) => closing(subject, back_to, entry.minutes)
    :refused(refusal) => says("CHAIR", reason_for(refusal))
    :adjourned(outcome, _) => finale(outcome)
  }
}

const transitions: List<Text> = [
  "Which reminds me, Chairman, of",
  "And here I must touch on",
  "Which reminds me, Chairman, of",
  "Members will now be thinking, as I am, of",
  "Which brings me, unavoidably, to",
  "Which reminds me, Chairman, of",
  "I should be failing in my duty if I passed over",
]

const flourishes: List<Text> = [
  "You enlarge on this",
  "You supply the background",
  "You try to remember whether it was a Tuesday",
  "You spell the names for the Clerk",
  "You demonstrate with the water jug",
  "You do the voices",
  "You anticipate three objections that nobody had",
  "You look for your other glasses, still talking,",
  "You give the same figures again in metric",
  "You pay tribute to all concerned",
  "You correct yourself on a small point",
]

fn digression(from: Subject, to: Subject, minutes: Int, turn: Size) -> Text {
  fact = links.fact_linking(from, to) else panic("the record only holds digressions along links")
  start = "{transitions[turn % transitions.size]} {to.title}. {fact}"
  if minutes == 0 {
    return "{says("YOU", start)}\n{aside("They have heard this. No time passes.")}"
  }

  speech = says("YOU", "{start} {anecdotes.about(to).opening}")
  "{speech}\n{aside("{flourishes[turn % flourishes.size]} for {minutes.with_noun("minute")}.")}"
}

fn closing(subject: Subject, back_to: Subject, minutes: Int) -> Text {
  if minutes == 0 {
    return says("YOU", "So much, once again, for {subject.title}. Back to {back_to.title}.")
  }

  speech = says("YOU", "{anecdotes.about(subject).ending} So much for {subject.title}.")
  "{speech}\n{aside("You let this sink in for {minutes.with_noun("minute")}.")}"
}

fn reason_for(refusal: Refusal) -> Text {
  match refusal {
    :unlinked(from, to) => "Order! I can see no way from {from.title} to {to.title}."
    :already_on(subject) => "You have not yet finished with {subject.title}, Councillor."
    :nothing_open =>
      "You are speaking to the motion, Councillor, for once. There is nothing to close."
  }
}

fn finale(outcome: Outcome) -> Text {
  match outcome {
    :saved => [
      aside("Across the square, the church clock has been striking twelve."),
      says("CHAIR", "The motion has expired. So, very nearly, have I."),
      says("YOU", "And now, Chairman, to my second point."),
      "\nTHE BANDSTAND IS SAVED.",
    ].join("\n")
    :sat_down => "{aside("You sit down. The vote takes nine seconds.")}\n\nTHE BANDSTAND IS LOST."
  }
}

fn says(speaker: Str, words: Str) -> Text { layout.labelled("{speaker}:", margin, words) }

fn aside(words: Str) -> Text { layout.labelled("", margin, "({words})") }
