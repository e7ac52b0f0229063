import ./games { good_move, known_deal, new_meeting, one_line }
import ./minutes
import ./narration
import ./record { Entry, Event, Heckle }
import ./waverers { Side, Waverer }

// The Chair's patience is fixed, so that he first challenges after that many digressions.
fn meeting_after(subjects: [Subject], patience: Int = 4, deal: Deal? = none) -> Meeting {
  var meeting = Meeting(0, deal)
  meeting.patience = patience
  meeting.name_all(subjects)
  meeting
}

fn Meeting.play_all(edit self, moves: [Move]) {
  for move in moves { @play(move) }
}

fn Meeting.name_all(edit self, subjects: [Subject]) {
  for subject in subjects { @play(:name(subject)) }
}

// What a move or a list led to. Heckles are kept apart, since some of them come by chance.
data Aftermath { events: List<Event> = [], heckles: List<Heckle> = [] }

fn Meeting.aftermath_of(edit self, act: fn(edit Meeting)) -> Aftermath {
  seen = @record.entries.size
  act(edit self)

  var aftermath = Aftermath {}
  for entry in @record.entries[seen..] {
    match entry.event {
      :heckled(_, heckle) => aftermath.heckles.push(heckle)
      else => aftermath.events.push(entry.event)
    }
  }

  aftermath
}

fn Meeting.events_of(edit self, move: Move) -> List<Event> {
  @aftermath_of(meeting => meeting.play(move)).events
}

fn Meeting.heckles_at(edit self, move: Move) -> List<Heckle> {
  @aftermath_of(meeting => meeting.play(move)).heckles
}

// Plays a list, expects the Chair to receive it in this way, and returns the events.
fn Meeting.events_of_list(edit self, answers: [Subject], reception: Reception) -> List<Event> {
  @aftermath_of(meeting => { expect meeting.play_list(answers) == reception }).events
}

// Digressing.

test "a linked subject opens a digression, and anyway closes it" {
  var meeting = meeting_after([])
  expect meeting.events_of(:name(:rain)) == [:digressed(:bandstand, :rain)]
  expect meeting.events_of(:anyway) == [:closed(:rain, :bandstand)]
  expect meeting.events_of(:anyway) == [:refused(:nothing_open)]
}

test "a subject that's two links away opens the one in between as well" {
  var meeting = meeting_after([])
  expect meeting.events_of(:name(:geese))
    == [:digressed(:bandstand, :pigeons), :digressed(:pigeons, :geese)]
}

test "the subject in between is a new one if possible, and never an open one" {
  var meeting = meeting_after([:pigeons])
  meeting.play(:anyway)
  expect meeting.events_of(:name(:hats))[0] == :digressed(:bandstand, :weddings)

  meeting = meeting_after([:pigeons, :geese])
  expect meeting.events_of(:name(:hats)) is [:refused(:unlinked(:geese, :hats, _))]
}

test "a distant subject is refused, with a hint" {
  var meeting = Meeting(0)
  expect meeting.events_of(:name(:eels)) == [:refused(:unlinked(:bandstand, :eels, :brass_band))]
  expect meeting.record.open.is_empty() and meeting.record.elapsed == 0
}

test "a subject that's still open can't be opened again" {
  var meeting = meeting_after([:rain, :fog])
  subject = each(Subject.bandstand, Subject.rain, Subject.fog)
  expect meeting.events_of(:name(subject)) == [:refused(:already_on(subject))]
}

test "in any meeting, the prompt says to go back from a dead end" (seed: Int) {
  path: List<Subject> = [:rain, :cricket, :knees, :ladders, :library, :dentist, :deckchairs]
  var meeting = Meeting(seed)
  meeting.patience = 100
  meeting.name_all(path)
  expect meeting.record.open == path
  expect narration.prompt(meeting, note: none)
    .ends_with("You are on deckchairs, a dead end. Say anyway.")
}

test "sitting down loses the bandstand" {
  var meeting = meeting_after([:rain, :fog])
  expect meeting.events_of(:sit_down) == [:adjourned(:sat_down, [:rain, :fog])]
  expect meeting.is_over()
}

// Answering a challenge.

test "a challenge is met by closing every digression, latest first" {
  var meeting = meeting_after([:rain, :fog, :canal])
  expect meeting.is_challenge_near()
  expect meeting.events_of(:name(:eels))
    == [:digressed(:canal, :eels), :intervened(:reporter), :challenged(4)]
  expect meeting.events_of(:anyway) == [:refused(:name_required)]
  expect meeting.events_of(:name(:eels)) == [:recalled(:eels, 3)]
  expect meeting.events_of(:name(:canal)) == [:recalled(:canal, 2)]
  expect meeting.events_of(:name(:fog)) == [:recalled(:fog, 1)]
  expect meeting.events_of(:name(:rain)) == [:recalled(:rain, 0)]
  expect meeting.events_of(:pass) == [:refused(:nothing_asked)]
  expect meeting.events_of(:name(:paint)) == [:digressed(:bandstand, :paint)]
}

test "an unknown line costs nothing, in a challenge or outside one" {
  path: List<Subject> = [:rain, :fog, :canal, :eels]
  var meeting = meeting_after(path[..each(0..=4)])
  was_challenged = meeting.is_challenged
  for _ in 0..10 { expect meeting.events_of(:mutter("um")) == [:muttered("um")] }
  expect meeting.is_challenged == was_challenged
}

test "a wrong answer abandons the digression that was due, and only that one" {
  var meeting = meeting_after([:rain, :fog, :canal, :eels])
  answer = each(Subject.canal, Subject.jam, Subject.bandstand)
  expect meeting.events_of(:name(answer))[0] == :abandoned(:eels, answer, 3)
  expect meeting.events_of(:pass)[0] == :abandoned(:canal, none, 2)
  expect meeting.record.open == [:rain, :fog]
}

test "each wrong answer draws a warning, and the third ends the speech" {
  var meeting = meeting_after([:rain, :fog, :canal, :eels])
  expect meeting.events_of(:pass) == [:abandoned(:eels, none, 3), :warned(:lost_thread, 1)]
  expect meeting.events_of(:pass) == [:abandoned(:canal, none, 2), :warned(:lost_thread, 2)]
  expect meeting.events_of(:pass)
    == [:abandoned(:fog, none, 1), :warned(:lost_thread, 3), :adjourned(:silenced, [:rain])]
}

// Answering with a list.

test "a list may be shorter than what's open, and the challenge then goes on" {
  var meeting = meeting_after([:rain, :fog, :canal, :eels])
  expect meeting.events_of_list([:eels, :canal], :heard)
    == [:recalled(:eels, 3), :recalled(:canal, 2)]
  expect meeting.is_challenged
  expect meeting.events_of_list([:fog, :rain], :heard) == [:recalled(:fog, 1), :recalled(:rain, 0)]
  expect not meeting.is_challenged
}

test "leaving one out of a list costs one warning, and the rest isn't heard" {
  var meeting = meeting_after([:rain, :fog, :canal, :eels])
  expect meeting.events_of_list([:eels, :fog, :rain], :interrupted)
    == [:recalled(:eels, 3), :abandoned(:canal, :fog, 2), :warned(:lost_thread, 1)]
}

test "a wrong answer at the end of a list leaves nothing unheard" {
  var meeting = meeting_after([:rain, :fog, :canal, :eels])
  expect meeting.events_of_list([:eels, :fog], :heard)
    == [:recalled(:eels, 3), :abandoned(:canal, :fog, 2), :warned(:lost_thread, 1)]
}

test "a list is turned away outside a challenge, or if it's longer than what's open" {
  var meeting = meeting_after([:rain, :fog])
  expect meeting.events_of_list([:fog, :rain], :not_asked) == []
  expect meeting.events_of_list([:canal, :eels], :not_asked) == []

  meeting = meeting_after([:rain, :fog, :canal, :eels])
  expect meeting.events_of_list([:eels, :canal, :fog, :rain, :pigeons], :too_long) == []
}

// Wasting time.

test "three subjects in a row that earn nothing draw a warning" {
  var meeting = meeting_after([:bandstand, :bandstand])
  expect meeting.events_of(:name(:bandstand))
    == [:refused(:already_on(:bandstand)), :warned(:wasting_time, 1)]
}

test "earning time starts the count of idle subjects again" {
  expect meeting_after([:bandstand, :bandstand, :rain, :rain, :rain]).record.warnings() == 0
}

test "a two-link move counts once towards a warning" {
  var meeting = meeting_after([], patience: 100)
  meeting.play_all([:name(:geese), :anyway, :anyway])
  meeting.play_all([:name(:geese), :name(:geese)])
  expect meeting.record.warnings() == 0
  expect meeting.events_of(:name(:geese)).last() == :warned(:wasting_time, 1)
}

test "an idle move that names no subject leaves the count of idle subjects as it was" {
  var meeting = meeting_after([:bandstand, :bandstand])
  meeting.play(each(Move.anyway, Move.pass, Move.mutter("um")))
  expect meeting.record.warnings() == 0
  expect meeting.events_of(:name(:bandstand)).last() == :warned(:wasting_time, 1)
}

test "going round in circles can't keep the meeting alive" (seed: Int) {
  var meeting = Meeting(seed)
  for _ in 0..30 {
    is_closing = not meeting.is_challenged and not meeting.record.open.is_empty()
    if not meeting.is_over() {
      meeting.play(if is_closing { :anyway } else { :name(:rain) })
    }
  }

  expect meeting.record.outcome() == :silenced
  expect meeting.record.elapsed == 3
}

// The Chair's patience.

// Counts the one-link moves before each of the first five challenges. The prompt has to have shown
// that each was coming.
fn waits_in_meeting(seed: Int) -> List<Int> {
  var meeting = Meeting(seed), waits = List<Int>()
  for _ in 0..5 {
    var moves = 0, was_near = false
    while not meeting.is_challenged {
      was_near = meeting.is_challenge_near()
      is_closing = meeting.record.open.size == 3
      meeting.play(if is_closing { :anyway } else { good_move(meeting) })
      moves += 1
    }

    expect was_near
    waits.push(moves)
    while meeting.is_challenged { meeting.play(good_move(meeting)) }
  }

  waits
}

test "the Chair waits 3 or 4 moves, and then one more each time" (seed: Int) {
  expect waits_in_meeting(seed) is [3 | 4, 4 | 5, 5 | 6, 6 | 7, 7 | 8]
}

test "the shorter wait and the longer one both happen, each time" {
  var seen = Set<(Int, Int)>()
  for seed in 0..20 {
    for number, wait in waits_in_meeting(seed) { seen.add((number, wait)) }
  }

  expect seen.size == 10
}

test "the Chair holds his challenge until a digression is open" {
  var meeting = meeting_after([:rain, :fog])
  meeting.play(:anyway)
  expect meeting.events_of(:anyway) == [:closed(:rain, :bandstand)]
  expect meeting.events_of(:name(:paint)) == [:digressed(:bandstand, :paint), :challenged(1)]
}

// The listeners.

test "a repeat is heckled, with the time that it was first heard" {
  var meeting = meeting_after([:rain, :fog])
  meeting.play(:anyway)
  expect meeting.heckles_at(:name(:fog)) == [:repetition(:fog, 2)]
}

test "a second repeat is heckled with the first hearing's time, and not the latest's" {
  var meeting = meeting_after([:rain, :fog], patience: 100)
  meeting.play_all([:anyway, :name(:fog), :anyway])
  expect meeting.record.elapsed == 6
  expect meeting.heckles_at(:name(:fog)) == [:repetition(:fog, 2)]
}

test "an abandoned anecdote is heckled until it's finished" {
  var meeting = meeting_after([:paint, :car_parks, :romans, :drains])
  expect meeting.heckles_at(:pass) == [:loose_end(:drains)]
  meeting.name_all([:romans, :car_parks, :paint])

  meeting.patience = 100
  stroll: List<Subject> = [:fete, :jam, :bees, :vicar, :umbrellas, :toffee, :tea, :cricket, :rain]
  var heckles = List<Heckle>()
  for subject in stroll { heckles.append(meeting.heckles_at(:name(subject))) }
  expect not heckles.is_empty() and heckles.all(heckle => heckle == :loose_end(:drains))

  meeting.play(:name(:drains))
  meeting.play(:anyway)
  expect not meeting.record.is_loose_end(:drains)
}

test "nobody asks for an ending that they have heard" {
  var meeting = meeting_after([:rain, :fog])
  meeting.play(:anyway)
  meeting.play(:name(:fog))
  expect meeting.is_challenged and meeting.heckles_at(:pass) == []
}

test "a listener's weakness earns time, but only once" {
  var meeting = meeting_after([:rain, :fog], patience: 100)
  expect meeting.events_of(:name(:submarines))
    == [:digressed(:fog, :submarines), :intervened(:major)]
  expect meeting.record.elapsed == 2 + 3 + 4 + 7

  meeting.play(:anyway)
  expect meeting.events_of(:name(:submarines)) == [:digressed(:fog, :submarines)]
}

test "no two listeners share a weakness" {
  expect Set.of(Listener.all.map(listener => listener.weakness)).size == Listener.all.size
}

test "no weakness can be reached in one move" {
  var meeting = Meeting(0)
  expect meeting.events_of(:name(each(Listener.all).weakness))
    is [:refused(:unlinked(_, _, some(_)))]
}

// Friends and sore subjects, in a rematch.

fn Meeting.standing(self) -> (Text, List<Waverer>) {
  (games.time_of_day(@record.elapsed), @record.friends())
}

test "a right answer that finishes a pet makes a friend, and opening it doesn't" {
  var meeting = meeting_after([:rain, :drains, :canal], patience: 3, deal: known_deal)
  expect meeting.is_challenged and meeting.standing() == ("9:09 pm", [])
  expect meeting.events_of(:name(:canal)) == [:recalled(:canal, 2), :befriended(:wimbush, :canal)]
  expect meeting.standing() == ("9:12 pm", [:wimbush])
  expect one_line(minutes.write(meeting.record, 0)).contains("9:12 pm Cllr Wimbush was won over")
}

test "abandoning a pet makes no friend, but going back to finish it does" {
  var meeting = meeting_after([:rain, :drains, :canal], patience: 3, deal: known_deal)
  meeting.play_all([:pass, :name(:drains), :name(:rain)])
  expect meeting.standing() == ("9:15 pm", []) and meeting.record.warnings() == 1

  meeting.patience = each(4, 5)
  meeting.name_all([:drains, :canal])
  expect meeting.standing() == ("9:15 pm", [])
  expect meeting.events_of(:anyway) is [:closed(:canal, _), :befriended(:wimbush, :canal), ..]
  expect meeting.standing() == ("9:16 pm", [:wimbush])
}

test "a sore subject earns its time, and turns its waverer against the speaker" {
  var meeting = meeting_after([:rain], patience: 3, deal: known_deal)
  expect meeting.events_of(:name(:fog)) == [:digressed(:rain, :fog), :offended(:prewitt, :fog)]
  expect meeting.record.elapsed == 2 + 3 and meeting.record.side_of(:prewitt) == :against
}

test "a waverer who is against the speaker can't be won over" {
  var meeting = meeting_after([:rain, :fog], patience: 100, deal: known_deal)
  meeting.play_all([:anyway, :name(:umbrellas), :name(:toffee)])
  before = meeting.record.elapsed
  expect meeting.events_of(:anyway) == [:closed(:toffee, :umbrellas)]
  expect meeting.record.elapsed == before + 1 and meeting.record.friends() == []
}

test "a friend is lost to their sore subject, and a repeat of it is no change of side" {
  var meeting =
    meeting_after([:rain, :drains, :canal, :canal, :drains], patience: 3, deal: known_deal)
  meeting.play(:name(:rain))
  meeting.patience = 100
  meeting.play(:name(:deckchairs))
  expect meeting.record.friends() == [:wimbush]
  expect meeting.events_of(:name(:cricket)).last() == :offended(:wimbush, :cricket)
  expect meeting.record.friends() == []

  meeting.play(:anyway)
  seen = meeting.record.entries.size
  expect meeting.heckles_at(:name(:cricket)) is [:repetition(:cricket, _)]
  expect meeting.record.entries.size == seen + 2
}

test "a two-link move goes round a sore subject, even by a repeat" {
  var meeting = meeting_after([:rain], patience: 100, deal: known_deal)
  if each(false, true) { meeting.play_all([:name(:drains), :anyway]) }

  expect meeting.events_of(:name(:canal))
    == [:digressed(:rain, :drains), :digressed(:drains, :canal)]
}

test "a subject is too far if the only short way is sore, even once its waverer is lost" {
  var meeting = meeting_after([:rain], patience: 100, deal: known_deal)
  expect meeting.events_of(:name(:submarines)) == [:refused(:unlinked(:rain, :submarines, :drains))]
  expect meeting.standing() == ("9:02 pm", [])

  meeting.play_all([:name(:fog), :anyway])
  expect meeting.events_of(:name(:submarines)) == [:refused(:unlinked(:rain, :submarines, :drains))]
}

test "there's no hint if every way is through a sore subject" {
  path: List<Subject> = [:weddings, :vicar, :umbrellas, :toffee, :custard, :drains, :rain]
  var meeting = meeting_after(path, patience: 100, deal: known_deal)
  expect meeting.record.ways_on() == [:cricket, :fog]
  expect meeting.events_of(:name(:knees)) == [:refused(:unlinked(:rain, :knees, none))]
}

test "a sore subject can be named from two links away, and a two-link move can start from it" {
  var meeting = meeting_after([:fog], patience: 100, deal: known_deal)
  expect meeting.record.open == [:rain, :fog]
  meeting.play(:name(:eels))
  expect meeting.record.open == [:rain, :fog, :canal, :eels]
}

// Divisions and midnight.

// Opens these subjects in turn, and has the Chair challenge after the last.
fn Meeting.open_all(edit self, path: [Subject]) {
  @patience = path.size
  @name_all(path)
}

fn Meeting.recall_all(edit self) {
  while @is_challenged and not @is_over() { @play(:name(@record.subject())) }
}

// Opens these subjects in turn, and closes them unchallenged.
fn Meeting.tell_all(edit self, path: [Subject]) {
  @patience = 100
  @name_all(path)
  for _ in path { @play(:anyway) }
}

// It's 9:53 pm and nothing is open. The only friend, if there is one, was won with toffee.
fn rematch_at_953(has_friend: Bool) -> Meeting {
  var meeting = meeting_after([], deal: known_deal)
  first: List<Subject> = if has_friend {
    [:brass_band, :tubas, :dentist, :toffee, :tea]
  } else {
    [:brass_band, :tubas, :dentist, :deckchairs, :knees]
  }

  paths: List<List<Subject>> = [first, [:fete, :jam, :bees, :vicar, :weddings], [:pigeons]]
  for path in paths { meeting.tell_all(path) }
  meeting
}

// It's 9:58 pm, and the canal is one link away.
fn rematch_at_958(has_friend: Bool, patience: Int) -> Meeting {
  var meeting = rematch_at_953(has_friend)
  meeting.patience = patience + 2
  meeting.name_all([:rain, :drains])
  expect meeting.standing().0 == "9:58 pm" and meeting.divisions() == []
  meeting
}

fn Meeting.divisions(self) -> List<(Text, Event)> {
  held = @record.entries.filter(entry => entry.event is :divided(_, _))
  held.map(entry => (games.time_of_day(entry.at), entry.event))
}

test "a friend gets the speaker through the first division, which changes nothing" {
  var meeting = rematch_at_958(has_friend: true, patience: 2)
  meeting.play(:name(:canal))
  expect meeting.divisions() == [("10:02 pm", :divided(:first, [:prewitt]))]
  expect meeting.record.open == [:rain, :drains, :canal] and meeting.record.elapsed == 62
  expect meeting.patience == 1 and meeting.record.warnings() == 0 and not meeting.is_over()
  expect meeting.events_of(:pass) == [:refused(:nothing_asked)]
}

test "with no friend, the first division loses the bandstand" {
  var meeting = rematch_at_958(has_friend: false, patience: 2)
  expect meeting.events_of(:name(:canal)) == [
    :digressed(:drains, :canal),
    :divided(:first, []),
    :adjourned(:outvoted, [:rain, :drains, :canal]),
  ]
  expect meeting.is_over() and meeting.standing() == ("10:02 pm", [])
}

test "a division is held on the stroke of its time, and not a minute before" {
  var meeting = rematch_at_958(has_friend: true, patience: 100)
  expect meeting.events_of(:anyway) == [:closed(:drains, :rain)]
  expect meeting.events_of(:anyway) == [:closed(:rain, :bandstand), :divided(:first, [:prewitt])]
  expect meeting.record.elapsed == 60
}

test "a friend who is lost by the move that brings a division isn't counted in it" {
  var meeting = rematch_at_958(has_friend: true, patience: 100)
  meeting.play(:anyway)
  expect meeting.events_of(:name(:fog))
    is [_, :offended(:prewitt, :fog), :divided(:first, []), :adjourned(:outvoted, _)]
}

test "a division waits for the last answer of a challenge" {
  var meeting = rematch_at_958(has_friend: false, patience: 1)
  expect meeting.events_of(:name(:canal)) == [:digressed(:drains, :canal), :challenged(3)]
  meeting.play_all([:name(:canal), :mutter("um"), :anyway, :name(:drains)])

  expect meeting.divisions() == []
  meeting.play(:name(:rain))
  expect meeting.divisions() == [("10:11 pm", :divided(:first, [:wimbush]))]
  expect not meeting.is_over()
}

test "the third warning comes before a division that's waiting" {
  var meeting = rematch_at_958(has_friend: false, patience: 1)
  for _ in 0..6 { meeting.play(:name(:bandstand)) }
  meeting.name_all([:canal, :canal, :drains])
  expect meeting.events_of(:pass)
    == [:abandoned(:rain, none, 0), :warned(:lost_thread, 3), :adjourned(:silenced, [])]
  expect meeting.divisions() == []
}

test "sitting down comes before a division that's waiting" {
  var meeting = rematch_at_958(has_friend: false, patience: 1)
  meeting.play(:name(:canal))
  expect meeting.events_of(:sit_down) == [:adjourned(:sat_down, [:rain, :drains, :canal])]
}

// Nine new subjects, none of them a pet, that take 54 minutes to open.
const long_way: List<Subject> = [
  :rain,
  :umbrellas,
  :buses,
  :belgium,
  :cheese,
  :moon,
  :clocks,
  :queen_victoria,
  :seances,
]

// It's 10:11 pm, nothing is open, and there are two friends.
fn rematch_at_1011() -> Meeting {
  var meeting = rematch_at_953(has_friend: true)
  meeting.tell_all([:car_parks, :bypass, :hedgehogs, :sheds])
  expect meeting.standing() == ("10:11 pm", [:prewitt, :sprigg])
  meeting
}

test "two divisions that are due together are held in order" {
  var meeting = rematch_at_1011()
  meeting.open_all(long_way)
  meeting.recall_all()
  friends: List<Waverer> = [:prewitt, :sprigg]
  expect meeting.divisions()[1..]
    == [("11:32 pm", :divided(:second, friends)), ("11:32 pm", :divided(:third, friends))]
  expect meeting.record.outcome() == :outvoted and meeting.standing().0 == "11:32 pm"
}

test "midnight comes before a division that's waiting, however few the friends" {
  var meeting = rematch_at_1011()
  meeting.open_all(long_way + [Subject.aunt_maud, Subject.hats, Subject.moths])
  meeting.recall_all()
  expect meeting.record.outcome() == :saved and meeting.record.friends().size == 2
  expect meeting.divisions().all(((_, event)) => event is not :divided(:third, _))
}

test "midnight stops a list" {
  var meeting = rematch_at_1011()
  meeting.open_all(long_way + [Subject.aunt_maud, Subject.hats, Subject.moths])
  expect meeting.standing().0 == "11:48 pm"
  events = meeting.events_of_list(meeting.record.open.reversed(), :heard)
  expect events.count(event => event is :recalled(_, _)) == 4
  expect events.last() == :adjourned(:saved, long_way[..8])
  expect meeting.standing().0 == "12:00 am"
}

test "a waverer speaks up in the middle of a list, and a division waits for its end" {
  var meeting = rematch_at_958(has_friend: false, patience: 1)
  meeting.play(:name(:canal))
  expect meeting.events_of_list([:canal, :drains, :rain], :heard) == [
    :recalled(:canal, 2),
    :befriended(:wimbush, :canal),
    :recalled(:drains, 1),
    :recalled(:rain, 0),
    :divided(:first, [:wimbush]),
  ]
}

// Whole games.

// What a generated player does. `wander` and `recall` look at the state, so that games run long,
// and the player goes on wandering when the generated steps run out.
type Step = wander(u8) | recall | raw(Move)

// The rules in SPEC.md and of the rematch, kept apart from the record's own bookkeeping.
type Model {
  deal: Deal?,
  sides: List<Side> = List.filled(4, Side.undecided),
  changes_due: List<Event> = [],  // that a waverer has yet to speak up about
  divisions: List<(Int, Int)> = [(60, 1), (120, 2), (150, 3)],  // the times and needs still to come
  is_challenged: Bool = false,
  is_outvoted: Bool = false,
  open: List<Subject> = [],
  heard: Set<Text> = Set(),
  abandoned: Set<Subject> = Set(),
  clock: Int = 0,
}

fn Model.hear(edit self, material: Str, minutes: Int) {
  expect (minutes > 0) == not @heard.has(material)
  @heard.add(material)
  @clock += minutes
}

fn Model.is_sore(self, subject: Subject) -> Bool { @deal is some(deal) and deal.sores.has(subject) }

fn Model.is_division_due(self) -> Bool {
  @deal is not none and not @is_challenged and @divisions.any(((at, _)) => at <= @clock)
}

fn Model.divide(edit self, counted: [Waverer]) {
  expect @is_division_due() and @clock < 180 and @changes_due == []
  expect counted == Waverer.all.filter(waverer => @sides[Int(waverer)] == :friend)
  (_, needed) = @divisions.remove(0)
  @is_outvoted = counted.size < needed
}

fn Model.open_subject(edit self, subject: Subject) {
  deal = @deal else return
  if deal.sores.find(subject) is some(seat) and @sides[seat] != :against {
    @sides[seat] = :against
    @changes_due.push(:offended(Waverer.all[seat], subject))
  }
}

fn Model.finish_subject(edit self, subject: Subject) {
  deal = @deal else return
  if deal.pets.find(subject) is some(seat) and @sides[seat] == :undecided {
    @sides[seat] = :friend
    @changes_due.push(:befriended(Waverer.all[seat], subject))
  }
}

fn Model.check(edit self, entry: Entry, move: Move) {
  expect entry.at == @clock and entry.depth == @open.size
  expect @is_outvoted == (entry.event is :adjourned(:outvoted, _))
  match entry.event {
    :digressed(from, to) => {
      expect from == (@open.last() else :bandstand) and links.fact_linking(from, to) is not none
      expect not @is_sore(to) or move == :name(to) or move == :back_to(to)
      @open.push(to)
      @hear("opening of {to}", entry.minutes)
      @open_subject(to)
    }
    :closed(subject, _) | :recalled(subject, _) => {
      expect @open.pop() == subject
      @hear("ending of {subject}", entry.minutes)
      @finish_subject(subject)
    }
    :abandoned(subject, _, _) => {
      expect @open.pop() == subject
      @abandoned.add(subject)
    }
    :refused(:unlinked(_, _, some(hint))) => expect not @is_sore(hint)
    :intervened(listener) => @hear("speech of {listener}", entry.minutes)
    :challenged(open_count) => {
      expect open_count == @open.size
      @is_challenged = true
    }
    :divided(_, friends) => @divide(friends)
    :heckled(_, :loose_end(subject)) => {
      expect @abandoned.has(subject) and not @heard.has("ending of {subject}")
    }
    :befriended(_, _) | :offended(_, _) => {
      expect @changes_due.pop() == entry.event and entry.minutes == 0
    }
    :adjourned(outcome, still_open) => {
      expect still_open == @open and (outcome == :saved) == (@clock >= 180)
    }
    else => {}
  }

  if @open.is_empty() { @is_challenged = false }
}

fn check_game(seed: Int, steps: [Step], is_rematch: Bool) {
  var meeting = new_meeting(seed, is_rematch), model = Model { deal: meeting.record.deal }
  for index in 0..max(steps.size, 80) {
    if meeting.is_over() { break }

    step = steps.get(index) else :wander(u8.wrap(index * 7))
    ways = meeting.record.ways_on()
    seen = meeting.record.entries.size
    move: Move = match step {
      :raw(move) => move
      :wander(pick) if not meeting.is_challenged and not ways.is_empty() =>
        :name(ways[Int(pick) % ways.size])
      :wander(_) | :recall => if meeting.is_challenged {
        :name(model.open.last() else panic("nothing is open"))
      } else {
        :anyway
      }
    }

    meeting.play(move)
    for turn in seen..meeting.record.entries.size {
      model.check(meeting.record.entries[turn], move)
      expect not narration.narrate(meeting.record.entries[turn], turn).is_blank()
    }

    expect meeting.record.open == model.open and meeting.record.elapsed == model.clock
    expect model.changes_due == [] and (meeting.is_over() or not model.is_division_due())
    expect Waverer.all.map(waverer => meeting.record.side_of(waverer)) == model.sides
  }

  // There's a line with a time for each entry, and one for the promise to be brief.
  lines = minutes.write(meeting.record, seed).lines()
  expect lines.count(line => line.get(2) == ':') == meeting.record.entries.size + 1
}

test "any game keeps to the rules, and can be narrated and minuted" (seed: Int, steps: List<Step>) {
  check_game(seed, steps, is_rematch: false)
}

test "any rematch keeps to the rules, and can be narrated and minuted" (
  seed: Int,
  steps: List<Step>,
) {
  check_game(seed, steps, is_rematch: true)
}

test "a good speaker lasts until midnight" (seed: Int) {
  var meeting = Meeting(seed)
  for _ in 0..100 {
    if not meeting.is_over() { meeting.play(good_move(meeting)) }
  }

  expect meeting.record.outcome() == :saved
}

fn is_won_by_steering(seed: Int) -> Bool {
  var meeting = new_meeting(seed, is_rematch: true)
  for _ in 0..300 {
    if not meeting.is_over() { meeting.play(games.well_steered_move(meeting)) }
  }

  meeting.record.outcome() == :saved
}

test "a speaker who remembers and steers wins each rematch that the game picks for itself" {
  set_time_limit(120s)
  for seed in 0..10_000 { expect (seed, is_won_by_steering(seed)) == (seed, true) }
}

test "a speaker who remembers and steers wins a rematch of any number" (seed: Int) {
  expect is_won_by_steering(seed)
}
