import server/scenarios
import ./main { last_status, status, transcript }

fn notes_in(output: Str) -> List<Text> {
  output.split_text("passes you a note: \"").list()[1..].map(rest => "{rest.cut('"').0}")
}

test "Cllr Okafor's note about a listener may repeat" with scenarios {
  input = "rain\nfog\nsubmarines\nsubmarines, fog, rain\n"
  expect last_status(transcript(input)) == status("9:25 pm", deep: 0)

  output = transcript(
    input
      + "brass band\nred lion\nferrets\ntrousers\nbees\n"
      + "bees, trousers, ferrets, red lion, brass band\n"
  )
  expect last_status(output) == status("10:07 pm", deep: 0)

  mrs_pell = "Get onto moths. Mrs Pell won't be able to resist."
  expect notes_in(output)[1..] == [mrs_pell, mrs_pell]
}

test "Cllr Okafor's note moves on, though waverers took sides in the challenge" with scenarios {
  input = "fete\nvicar\nweddings\nweddings, vicar, fete\n"
    + "fete\nvicar\nbees\ntrousers\ntrousers, bees, vicar, fete\nhelp\n\n"
  output = transcript(input, "--rematch --seed 51")
  sprigg = "Get onto the canal, and finish the story. Cllr Sprigg is wavering."
  expect notes_in(output) == [
    "Get onto bees, and finish the story. Cllr Wimbush is wavering.",
    "Get onto hedgehogs, and finish the story. Cllr Prewitt is wavering.",
    sprigg,
    sprigg,
    sprigg,
  ]
  expect output.count("[9:33 pm") == 3
}
