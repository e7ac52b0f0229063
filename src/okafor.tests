import random
import server/scenarios
import ./games { new_meeting, one_line }
import ./main { last_status, status, transcript }
import ./narration

fn notes_in(output: Str) -> List<Text> {
  output.split_text("passes you a note: \"").list()[1..].map(rest => "{rest.cut('"').0}")
}

test "the note never names a listener who has already been set off" {
  var meeting = Meeting(0)
  meeting.play(:name(:rain))
  meeting.play(:name(:submarines))
  expect choose_listener(meeting.record, challenges: each(0..4)) is some(who) and who != :major
}

test "Cllr Okafor's note about a listener may repeat" with scenarios {
  input = "rain\nfog\nsubmarines\nsubmarines, fog, rain\n"
  expect last_status(transcript(input)) == status("9:25 pm", deep: 0)

  output = transcript(
    input
      + "brass band\nred lion\nferrets\ntrousers\nbees\n"
      + "bees, trousers, ferrets, red lion, brass band\n"
  )
  expect last_status(output) == status("10:07 pm", deep: 0)

  mrs_pell = "Get onto moths. Mrs Pell won't be able to resist."
  expect notes_in(output)[1..] == [mrs_pell, mrs_pell]
}

test "Cllr Okafor's note moves on, though waverers took sides in the challenge" with scenarios {
  input = "fete\nvicar\nweddings\nweddings, vicar, fete\n"
    + "fete\nvicar\nbees\ntrousers\ntrousers, bees, vicar, fete\nhelp\n\n"
  output = transcript(input, "--rematch --seed 51")
  sprigg = "Get onto the canal, and finish the story. Cllr Sprigg is wavering."
  expect notes_in(output) == [
    "Get onto bees, and finish the story. Cllr Wimbush is wavering.",
    "Get onto hedgehogs, and finish the story. Cllr Prewitt is wavering.",
    sprigg,
    sprigg,
    sprigg,
  ]
  expect output.count("[9:33 pm") == 3
}

// Returns the waverer who is named in the prompt's note.
fn noted_in(meeting: Meeting, edit okafor: Okafor) -> Waverer? {
  shown = one_line(narration.prompt(meeting, okafor.pass_note(meeting)))
  Waverer.all.first_where(who => shown.contains("{who.full_name} is wavering."))
}

// Plays a rematch in which some stories are finished unprompted and some are abandoned, and holds
// each note to the one before it. Returns the kinds of note that it met.
fn check_notes(seed: Int) -> Set<Text> {
  var meeting = new_meeting(seed, is_rematch: true), rng = random.new(seed), kinds = Set<Text>()
  var okafor = Okafor(), before = noted_in(meeting, edit okafor)
  var undecided_before = Waverer.all.size, was_challenged = false
  while not meeting.is_over() {
    if meeting.record.open.is_empty() {
      noted = noted_in(meeting, edit okafor)
      undecided = Waverer.all.filter(who => meeting.record.side_of(who) == :undecided)
      expect if noted is some(who) { undecided.has(who) } else { undecided.is_empty() }

      have_sides_changed = undecided.size < undecided_before
      if was_challenged and undecided.any(who => who != before) { expect noted != before }
      if not was_challenged and not have_sides_changed { expect noted == before }
      if was_challenged {
        kinds.add("{undecided.size} undecided, changed {have_sides_changed}")
      }

      before = noted
      undecided_before = undecided.size
      was_challenged = false
    }

    meeting.play(match rng.below(20) {
      0 => :pass
      1..=5 => :anyway
      else => games.fair_move(meeting, edit rng)
    })

    if meeting.is_challenged { was_challenged = true }
  }

  kinds
}

test "in any rematch, the note names an undecided waverer, and another after a challenge" (
  seed: Int,
) {
  _ = check_notes(seed)
}

// With all four undecided, no side can have changed.
test "the note is right after a challenge that leaves 0 to 4 undecided, with a change of side or none" {
  var kinds = Set<Text>()
  for seed in 0..100 { kinds.add_all(check_notes(seed)) }
  expect kinds.size == 9
}
