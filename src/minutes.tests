import ./games { latest_first, one_line, random_game, time_of_day }
import ./meeting { Meeting, Move }
import ./waverers { Waverer }

fn minutes_of(moves: [Move]) -> Text {
  var meeting = Meeting(2)
  for move in moves { meeting.play(move) }
  write(meeting.record, 2)
}

test "the minutes of a short meeting" {
  moves: List<Move> = [
    :name(:rain),
    :mutter("um"),
    :name(:fog),
    :name(:canal),
    :name(:canal),
    :name(:rain),
    :sit_down,
  ]

  expect minutes_of(moves) == """
    MUCH DAWDLING TOWN COUNCIL
    Minutes of meeting no. 2, item 14: the bandstand

     9:00 pm  Cllr Ambler undertook to be brief.
     9:00 pm  Cllr Ambler passed from the bandstand to rain, and began on the week
              in which it did not rain. (2 min)
     9:02 pm    Cllr Ambler said "um". The Clerk has checked.
     9:02 pm    Cllr Ambler passed from rain to fog, and began on the procession in
                the great fog. (3 min)
     9:05 pm      Cllr Ambler passed from fog to the canal, and began on the
                  draining of the canal. (4 min)
     9:09 pm        The Chair demanded relevance, with 3 digressions open.
     9:09 pm      Cllr Ambler correctly disposed of the canal. (3 min)
     9:12 pm    Cllr Ambler offered rain. The Chair ruled that it was fog, now
                abandoned.
     9:12 pm    Warning 1 was given, for losing the thread.
     9:12 pm    Cllr Stubbs asked, "Why did the car in front stop?"
     9:12 pm    Cllr Ambler sat down. RESOLVED, that the bandstand be a car park.
                Still open, latest first: rain.

    The item took 12 minutes, of which 0 were spent on the merits. Digressions
    opened: 3 (0 repeated). Closed on demand: 1. Closed unprompted: 0. Abandoned:
    1. Still open: 1. Greatest depth: 3.

    Certified a true record, I am sorry to say.
    E. Tibbs (Miss), Clerk
    """
}

test "even what the Chair refuses is minuted" {
  text = minutes_of([:anyway, :pass, :name(:eels), :name(:bandstand), :sit_down])
  expect text.contains("9:00 pm  Cllr Ambler tried to close a digression. There was not one.")
  expect text.contains("9:00 pm  Cllr Ambler declined to answer a question.")
  expect text.contains("9:00 pm  Cllr Ambler tried to get from the bandstand to eels,")
  expect text.contains("9:00 pm  Cllr Ambler tried to raise the bandstand,")
}

test "what the speaker mutters can't reach the terminal as a control code" {
  expect minutes_of([:mutter("\u{1b}[2J"), :sit_down]).contains("said \"\u{fffd}[2J\"")
}

type Blank = space | tab

// Any printable characters may make a word.
const odd_words: List<Text> = ["hear", "\"no\"", "café", "£3.50", "鳩", "a\\tb", "(sic)", "🙂"]

test "the Clerk quotes each word as typed, with a space between, whatever blanks were typed" (
  gaps: List<(Blank, List<Blank>, u8)>,
) {
  var typed = "well", quoted = "well"
  for (first, more, pick) in gaps {
    for blank in [first] + more {
      typed.add(if blank == :tab { "\t" } else { " " })
    }

    word = odd_words[Int(pick) % odd_words.size]
    typed.add(word)
    quoted.add(" {word}")
  }

  text = minutes_of([:mutter(typed), :sit_down])
  expect one_line(text).contains("said \"{quoted}\". The Clerk")
  expect text == minutes_of([:mutter(quoted), :sit_down])
}

data Item { time: Text, indent: Int, words: Text }

// Reads the printed items back. One begins with a time, and its other rows line up with its first.
fn read_items(text: Str) -> List<Item> {
  var items = List<Item>()
  for row in text.lines() {
    time = row[..10].trim()
    indent = row.size - 10 - row[10..].trim_start().size
    if time.is_empty() {
      edit item = items[items.size - 1]
      expect indent == item.indent
      item.words.add(" {row.trim()}")
    } else {
      items.push(Item { time, indent, words: row[10..].trim() })
    }
  }

  items
}

// A second clerk, who is told only the events, and keeps her own clock, list and totals.
type Deputy {
  items: List<Item> = [
    Item { time: "9:00 pm", indent: 0, words: "Cllr Ambler undertook to be brief." },
  ],
  clock: Int = 0,
  open: List<Subject> = [],
  opened_at: Map<Subject, Int> = Map(),
  finished: Set<Subject> = Set(),
  counts: Map<Text, Int> = Map(),  // of each kind of item
  deepest: Int = 0,
  friends: Set<Waverer> = Set(),
  divisions: Int = 0,
}

fn Deputy.count(self, kind: Str) -> Int { @counts.get(kind) else 0 }

fn Deputy.note(edit self, kind: Str, words: Str, minutes: Int = 0) {
  timed = if minutes == 0 { "{words}" } else { "{words} ({minutes} min)" }
  @items.push(Item { time: time_of_day(@clock), indent: 2 * @open.size, words: timed })
  @counts.increment(kind)
  @clock += minutes
}

fn Deputy.here(self) -> Str { (@open.last() else Subject.bandstand).full_name }

fn Deputy.note_opening(edit self, to: Subject) {
  turn = "Cllr Ambler passed from {@here()} to {to.full_name}"
  if @opened_at.has(to) {
    @note("repeated", "{turn}. See above.")
  } else {
    @opened_at[to] = @clock
    @note("opened", "{turn}, and began on {anecdotes.about(to).title}.", 2 + @open.size)
  }

  @open.push(to)
  @deepest = max(@deepest, @open.size)
}

fn Deputy.note_ending(edit self, kind: Str, manner: Str, minutes: Int) {
  subject = @open.pop() else panic("nothing is open")
  if @finished.has(subject) {
    @note("{kind} again", "{manner} disposed of {subject.full_name}, again.")
  } else {
    @finished.add(subject)
    @note(kind, "{manner} disposed of {subject.full_name}.", minutes)
  }
}

fn Deputy.note_refusal(edit self, refusal: Refusal) {
  (kind, words) = match refusal {
    :unlinked(_, to, _) =>
      ("too far", "tried to get from {@here()} to {to.full_name}, and could not.")
    :already_on(subject) =>
      ("already on", "tried to raise {subject.full_name}, not having left off.")
    :nothing_open => ("nothing open", "tried to close a digression. There was not one.")
    :out_of_turn(subject) =>
      ("out of turn", "tried to close a digression out of turn, naming {subject.full_name}.")
    :not_open(subject) => ("not open", "tried to close {subject.full_name}. It was not open.")
    :nothing_asked => ("nothing asked", "declined to answer a question. There had not been one.")
    :name_required => ("name required", "hoped to get by without naming it, and did not.")
  }

  @note(kind, "Cllr Ambler {words}")
}

fn Deputy.note_division(edit self) {
  (time, needed) = [("10:00", 1), ("11:00", 2), ("11:30", 3)][@divisions]
  @divisions += 1
  names = Waverer.all.filter(who => @friends.has(who)).map(who => who.full_name)
  listed = if names.is_empty() { "nobody" } else { names.join(", ") }
  result = if names.size >= needed { "survived" } else { "lost" }
  @note(
    "{result} at {time}",
    "The {time} pm division was held. Friends of Cllr Ambler: {listed}. Needed: {needed}. "
      + "Cllr Ambler {result}.",
  )
}

fn Deputy.note_adjournment(edit self, outcome: Outcome) {
  words = match outcome {
    :saved => "The motion was found to have expired at midnight. The bandstand remains."
    :sat_down => "Cllr Ambler sat down. RESOLVED, that the bandstand be a car park."
    :silenced => "Cllr Ambler was sat down. RESOLVED, that the bandstand be a car park."
    :outvoted => "Cllr Ambler was no longer heard. RESOLVED, that the bandstand be a car park."
  }

  arising = if @open.is_empty() { "" } else { " Still open, latest first: {latest_first(@open)}." }
  @note(outcome.name, "{words}{arising}")
}

fn Deputy.hear(edit self, event: Event) {
  match event {
    :digressed(_, to) => @note_opening(to)
    :closed(_, _) => @note_ending("closed", "Unprompted, Cllr Ambler", 1)
    :recalled(_, _) => @note_ending("recalled", "Cllr Ambler correctly", 3)
    :abandoned(_, answer, _) => {
      due = @open.pop() else panic("nothing is open")
      ruling = "The Chair ruled that it was {due.full_name}, now abandoned."
      match answer {
        some(wrong) => @note("wrong", "Cllr Ambler offered {wrong.full_name}. {ruling}")
        none => @note("passed", "Cllr Ambler had no idea. {ruling}")
      }
    }
    :challenged(_) => {
      count = if @open.size == 1 { "1 digression" } else { "{@open.size} digressions" }
      @note("challenged", "The Chair demanded relevance, with {count} open.")
    }
    :refused(refusal) => @note_refusal(refusal)
    :muttered(words) => @note("muttered", "Cllr Ambler said \"{words}\". The Clerk has checked.")
    :heckled(who, :repetition(subject, _)) => {
      time = time_of_day(@opened_at.get(subject) else panic("it wasn't heard"))
      @note(
        "repetition",
        "{who.full_name} recalled hearing of {subject.full_name} at {time}. This is so.",
      )
    }
    :heckled(who, :loose_end(subject)) => {
      @note("loose end", "{who.full_name} asked, \"{anecdotes.about(subject).question}\"")
    }
    :intervened(who) => @note("intervened", "{who.full_name} spoke on {@here()}, with feeling.", 7)
    :warned(offence, _) => {
      number = @count("lost_thread") + @count("wasting_time") + 1
      reason = match offence {
        :lost_thread => "losing the thread"
        :wasting_time => "failing even to waste time"
      }

      @note(offence.name, "Warning {number} was given, for {reason}.")
    }
    :befriended(who, pet) => {
      @friends.add(who)
      @note("befriended", "{who.full_name} was won over by {pet.full_name}. It takes all sorts.")
    }
    :offended(who, sore) => {
      _ = @friends.swap_remove(who)
      @note("offended", "{who.full_name} turned against Cllr Ambler, over {sore.full_name}.")
    }
    :divided(_, _) => @note_division()
    :adjourned(outcome, _) => @note_adjournment(outcome)
  }
}

fn Deputy.summary(self) -> Text {
  "The item took {@clock} minutes, of which 0 were spent on the merits. "
    + "Digressions opened: {@count("opened") + @count("repeated")} ({@count("repeated")} repeated). "
    + "Closed on demand: {@count("recalled") + @count("recalled again")}. "
    + "Closed unprompted: {@count("closed") + @count("closed again")}. "
    + "Abandoned: {@count("wrong") + @count("passed")}. Still open: {@open.size}. "
    + "Greatest depth: {@deepest}."
}

// Holds the whole of the printed minutes to the deputy's, and returns the kinds of item in them.
fn check_minutes(record: Record, seed: Int) -> List<Text> {
  var deputy = Deputy {}
  for entry in record.entries { deputy.hear(entry.event) }

  text = write(record, seed)
  parts = text.split_text("\n\n").list()
  [heading, items, totals, signature] = parts else panic("there should be four parts: {text}")
  occasion = if record.deal is none { "" } else { " (a rematch)" }
  expect heading
    == "MUCH DAWDLING TOWN COUNCIL\nMinutes of meeting no. {seed}, item 14: the bandstand{occasion}"
  expect read_items(items) == deputy.items
  expect one_line(totals) == deputy.summary()
  expect signature == "Certified a true record, I am sorry to say.\nE. Tibbs (Miss), Clerk"
  deputy.counts.keys()
}

test "any game's minutes have each item's time, place and wording, and nothing else" (seed: Int) {
  _ = check_minutes(random_game(seed).record, seed)
}

test "all 25 kinds of item in the minutes are met, and match the deputy's" {
  var kinds = Set<Text>()
  for seed in 0..60 { kinds.extend(check_minutes(random_game(seed).record, seed)) }
  expect kinds.size == 25
}

test "any rematch's minutes have each item's time, place and wording, and nothing else" (
  seed: Int,
) {
  _ = check_minutes(random_game(seed, is_rematch: true).record, seed)
}

test "each kind of item that only a rematch's minutes have is met, and matches the deputy's" {
  var kinds = Set<Text>()
  for seed in 0..60 {
    kinds.extend(check_minutes(random_game(seed, is_rematch: true).record, seed))
  }

  for kind in ["befriended", "offended", "outvoted"] { expect kinds.has(kind) }
  for time in ["10:00", "11:00", "11:30"] {
    expect kinds.has("survived at {time}") and kinds.has("lost at {time}")
  }
}
