import ./record { Event }

// Plays a move, and returns the events that it led to.
fn Meeting.events_of(edit self, move: Move) -> List<Event> {
  seen = @record.entries.size
  @play(move)
  @record.entries[seen..].map(entry => entry.event)
}

fn meeting_after(subjects: [Subject]) -> Meeting {
  var meeting = Meeting()
  for subject in subjects { meeting.play(:name(subject)) }
  meeting
}

test "a linked subject opens a digression, and anyway closes it" {
  var meeting = Meeting()
  expect meeting.events_of(:name(:rain)) == [:digressed(:bandstand, :rain)]
  expect meeting.events_of(:anyway) == [:closed(:rain, :bandstand)]
  expect meeting.events_of(:anyway) == [:refused(:nothing_open)]
}

test "an unlinked subject is refused" {
  var meeting = Meeting()
  expect meeting.events_of(:name(:eels)) == [:refused(:unlinked(:bandstand, :eels))]
  expect meeting.record.open.is_empty() and meeting.record.elapsed == 0
}

test "a subject that's still open can't be opened again" {
  var meeting = meeting_after([:rain, :fog])
  subject = each(Subject.bandstand, Subject.rain, Subject.fog)
  expect meeting.events_of(:name(subject)) == [:refused(:already_on(subject))]
}

test "sitting down loses the bandstand" {
  var meeting = meeting_after([:rain, :fog])
  expect meeting.events_of(:sit_down) == [:adjourned(:sat_down, [:rain, :fog])]
  expect meeting.is_over()
}

// A player with a perfect memory, who takes a new subject wherever there is one.
fn Meeting.good_move(self) -> Move {
  for subject in links.neighbours(@record.subject()) {
    is_used = @record.entries.any(entry => entry.event is :digressed(_, to) and to == subject)
    if subject != :bandstand and not is_used { return :name(subject) }
  }

  :anyway
}

test "a good speaker lasts until midnight" {
  var meeting = Meeting()
  for _ in 0..100 {
    if not meeting.is_over() { meeting.play(meeting.good_move()) }
  }

  expect meeting.record.outcome() == :saved
}
