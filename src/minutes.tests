import ./meeting { Meeting, Move }

fn minutes_of(moves: [Move]) -> Text {
  var meeting = Meeting(2)
  for move in moves { meeting.play(move) }
  write(meeting.record, 2)
}

test "the minutes of a short meeting" {
  moves: List<Move> = [
    :name(:rain),
    :mutter("um"),
    :name(:fog),
    :name(:canal),
    :name(:canal),
    :name(:rain),
    :sit_down,
  ]

  expect minutes_of(moves) == """
    MUCH DAWDLING TOWN COUNCIL
    Minutes of meeting no. 2, item 14: the bandstand

     9:00 pm  Cllr Ambler undertook to be brief.
     9:00 pm  Cllr Ambler passed from the bandstand to rain, and began on the week
              in which it did not rain. (2 min)
     9:02 pm    Cllr Ambler said "um". The Clerk has checked.
     9:02 pm    Cllr Ambler passed from rain to fog, and began on the procession in
                the great fog. (3 min)
     9:05 pm      Cllr Ambler passed from fog to the canal, and began on the
                  draining of the canal. (4 min)
     9:09 pm        The Chair demanded relevance, with 3 digressions open.
     9:09 pm      Cllr Ambler correctly disposed of the canal. (3 min)
     9:12 pm    Cllr Ambler offered rain. The Chair ruled that it was fog, now
                abandoned.
     9:12 pm    Warning 1 was given, for losing the thread.
     9:12 pm    Cllr Stubbs asked, "Why did the car in front stop?"
     9:12 pm    Cllr Ambler sat down. RESOLVED, that the bandstand be a car park.
                Still open, latest first: rain.

    The item took 12 minutes, of which 0 were spent on the merits. Digressions
    opened: 3 (0 repeated). Closed on demand: 1. Closed unprompted: 0. Abandoned:
    1. Still open: 1. Greatest depth: 3.

    Certified a true record, I am sorry to say.
    E. Tibbs (Miss), Clerk
    """
}

test "even what the Chair refuses is minuted" {
  text = minutes_of([:anyway, :pass, :name(:eels), :name(:bandstand), :sit_down])
  expect text.contains("9:00 pm  Cllr Ambler tried to close a digression. There was not one.")
  expect text.contains("9:00 pm  Cllr Ambler declined to answer a question.")
  expect text.contains("9:00 pm  Cllr Ambler tried to get from the bandstand to eels,")
  expect text.contains("9:00 pm  Cllr Ambler tried to raise the bandstand,")
}

test "what the speaker mutters can't reach the terminal as a control code" {
  expect minutes_of([:mutter("\u{1b}[2J"), :sit_down]).contains("said \"\u{fffd}[2J\"")
}
