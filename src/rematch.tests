// The rematch, played on the whole program.
import server/scenarios
import ./games { lines_to_end }
import ./main { known_rematch, question, status, three_open, transcript }
import ./meeting { Meeting }
import ./waverers { Waverer }

test "winning an ordinary meeting offers the rematch" with scenarios {
  expect transcript(lines_to_end(Meeting(2), games.good_move)).contains(
    "THE BANDSTAND IS SAVED. Stubbs has sent for the standing orders. For a harder night, try "
      + "--rematch. The Clerk clears her throat."
  )
}

test "a rematch with a seed has that seed's deal, and is the same each time" with scenarios {
  input = three_open + "pass\n"
  output = transcript(input, "--rematch --seed 2")
  expect output == transcript(input, "--seed 2 --rematch")
  expect output.contains("Minutes of meeting no. 2, item 14: the bandstand (a rematch)")

  deal = waverers.deal(2)
  (introduction, _) = output.cut('[')
  for who in Waverer.all {
    expect introduction.contains(
      "{who.full_name} {deal.pet_of(who).full_name} {deal.sore_of(who).full_name} undecided"
    )
  }
}

test "a rematch that's won has its three divisions, and offers no further rematch" with scenarios {
  input = lines_to_end(games.new_meeting(2, is_rematch: true), games.well_steered_move)
  output = transcript(input, "--rematch --seed 2")
  expect output.count("CHAIR: Division!") == 3 and output.count("Cllr Ambler survived.") == 3
  expect output.contains("THE BANDSTAND IS SAVED. The Clerk clears her throat.")
}

test "outside a rematch, friends is an unknown line" with scenarios {
  expect transcript(" Friends!\n") == transcript(" Foes!\n").replace("Foes", "Friends")
  expect transcript("friends\n").contains("9:00 pm Cllr Ambler said \"friends\".")
}

// What `friends` prints, given the first two waverers' sides.
fn listing(first: Str, second: Str) -> Text {
  "Waverer Pet Sore subject Side Cllr Wimbush the canal cricket {first} Cllr Prewitt toffee fog "
    + "{second} Cllr Lady Orme the library paint undecided Cllr Sprigg sheds geese undecided"
}

test "in a challenge, friends prints what it would have at nine, and isn't a move" with scenarios {
  prompt = "[{status("9:09 pm", deep: 3)}] [0 friends | the 10:00 pm division needs 1] {question}"
  at_nine = listing("undecided", "undecided")
  expect transcript("friends\n", program: known_rematch).contains(
    "paint (Cllr Lady Orme's sore subject), pigeons, Queen Victoria, rain, weddings. {at_nine} [9:00 pm"
  )
  expect transcript("rain\ndrains\ncanal\nfriends\ncanal\n", program: known_rematch)
    == transcript("rain\ndrains\ncanal\ncanal\n", program: known_rematch)
      .replace(prompt, "{prompt} {at_nine} {prompt}")
  expect transcript("rain\ndrains\ncanal\n", program: known_rematch).contains(prompt)
}

test "friends shows each waverer's side as it is now" with scenarios {
  output = transcript(three_open + "canal\nfriends\n", program: known_rematch)
  expect output.contains("{listing("your friend", "against you")} [9:12 pm")
}
