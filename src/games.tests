// Whole games, for the tests of what's printed.
import random
import ./meeting { Meeting, Move }
import ./record { Record }
import ./subjects { Subject }
import ./waverers { Deal, Waverer }
import ./links

// With this deal, the plain cases can be worked out by hand.
pub const known_deal = Deal {
  pets: [:canal, :toffee, :library, :sheds],
  sores: [:cricket, :fog, :paint, :geese],
}

// Plays to the end. The seed also decides how careless the player is, so that some games are lost
// early and others last until midnight.
pub fn random_game(seed: Int, is_rematch: Bool = false) -> Meeting {
  var meeting = new_meeting(seed, is_rematch), rng = random.new(seed)
  care = 2 + rng.below(20)
  while not meeting.is_over() {
    move = if rng.below(care) == 0 { any_move(edit rng) } else { fair_move(meeting, edit rng) }
    meeting.play(move)
  }

  meeting
}

pub fn new_meeting(seed: Int, is_rematch: Bool) -> Meeting {
  Meeting(seed, if is_rematch { waverers.deal(seed) } else { none })
}

fn any_move(edit rng: random.Rng) -> Move {
  match rng.below(52) {
    0 => :sit_down
    1..=8 => :anyway
    9..=14 => :pass
    15..=20 => :mutter("um, " + "er ".repeat(rng.below(40)) + "well")
    21..=26 => :close(any_subject(edit rng))
    27..=29 => :back_to(any_subject(edit rng))
    30..=32 => :back_to(:bandstand)
    else => :name(any_subject(edit rng))
  }
}

fn any_subject(edit rng: random.Rng) -> Subject { Subject.all[rng.below(Subject.all.size)] }

pub fn fair_move(meeting: Meeting, edit rng: random.Rng) -> Move {
  if meeting.is_challenged { return :name(meeting.record.subject()) }

  // Without some steering, few rematches would last until the later divisions.
  if way_to_a_friend(meeting.record) is some(way) and rng.below(4) > 0 { return :name(way) }

  way = rng.choice(meeting.record.ways_on()) else return :anyway
  :name(way)
}

fn way_to_a_friend(record: Record) -> Subject? {
  deal = try record.deal
  waverer = try Waverer.all.first_where(waverer => record.side_of(waverer) == :undecided)
  links.first_step(record.subject(), deal.pet_of(waverer), record.open + deal.sores)
}

// A player with a perfect memory, who takes a new subject wherever there is one.
pub fn good_move(meeting: Meeting) -> Move {
  record = meeting.record
  if meeting.is_challenged { return :name(record.subject()) }

  way = record.ways_on().min_by(way => record.has_opened(way)) else return :anyway
  :name(way)
}

// A player of rematches who remembers perfectly, and uses only what the game shows. They head for a
// pet two links at a time, then take new subjects until the Chair asks for the endings.
pub fn well_steered_move(meeting: Meeting) -> Move {
  record = meeting.record
  if meeting.is_challenged { return :name(record.subject()) }

  deal = record.deal else panic("this isn't a rematch")
  barred = record.open + deal.sores
  pets = deal.pets.filter(pet => not record.has_opened(pet))
  if not deal.pets.any(pet => record.open.has(pet)) and pets.first() is some(pet) {
    if two_links_towards(pet, record.subject(), barred) is some(next) { return :name(next) }
  }

  fresh = Subject.all.filter(subject => not record.has_opened(subject) and not barred.has(subject))
  ways = links.ways_on(record.subject(), barred)
  if ways.first_where(way => fresh.has(way)) is some(way) { return :name(way) }

  for goal in fresh {
    if goal != :bandstand and ways.any(way => links.are_linked(way, goal)) { return :name(goal) }
  }

  if not record.open.is_empty() { return :anyway }

  far = fresh.filter_map(goal => two_links_towards(goal, :bandstand, barred))
  :name(far.first() else panic("there's nothing left to say"))
}

fn two_links_towards(goal: Subject, from: Subject, barred: [Subject]) -> Subject? {
  first = try links.first_step(from, goal, barred)
  if first == goal { goal } else { links.first_step(first, goal, barred) }
}

// What's typed for a move that's either a subject or anyway.
pub fn line_for(move: Move) -> Text {
  if move is :name(subject) { "{subject.full_name}\n" } else { "anyway\n" }
}

// All that this player would type, from here to the end of the meeting.
pub fn lines_to_end(take meeting: Meeting, player: fn(Meeting) -> Move) -> Text {
  var input = ""
  while not meeting.is_over() {
    move = player(meeting)
    input.add(line_for(move))
    meeting.play(move)
  }

  input
}

// Returns the text with single spaces, so that tests don't depend on wrapping.
pub fn one_line(text: Str) -> Text { text.words().list().join(" ") }

// This is worked out apart from layout.clock.
pub fn time_of_day(minutes: Int) -> Text {
  hour = ["9", "10", "11", "12"][minutes / 60]
  "{hour}:{(minutes % 60).zero_pad(2)} {if minutes < 180 { "pm" } else { "am" }}"
}

pub fn latest_first(open: [Subject]) -> Text {
  var names = List<Text>()
  for subject in open { names.insert(0, subject.full_name) }
  names.join(", ")
}
