// Several answers on one line, typed into the whole program.
import random
import server/scenarios
import ./games { line_for, one_line }
import ./main { last_status, question, status, three_open, transcript }
import ./meeting { Meeting, Move }
import ./minutes
import ./narration
import ./okafor { Okafor }
import ./subjects { Subject }

const unheard = "(The Chair stopped you there. The rest was not heard.)"

fn minutes_in(output: Str) -> Text {
  (_, some(minuted)) = output.cut_text("MUCH DAWDLING") else panic("there are no minutes")
  minuted
}

test "a list of answers is heard as three lines would be, with one prompt at the end"
    with scenarios {
  output = transcript(three_open + "canal, fog, rain\n")
  expect output.count("CHAIR: Correct.") == 3 and output.count(question) == 1
  expect last_status(output) == status("9:18 pm", deep: 0)
  expect minutes_in(output).contains(
    "9:09 pm Cllr Ambler correctly disposed of the canal. (3 min) "
      + "9:12 pm Cllr Ambler correctly disposed of fog. (3 min) "
      + "9:15 pm Cllr Ambler correctly disposed of rain. (3 min)"
  )
  expect output
    == transcript(three_open + "canal\nfog\nrain\n")
      .replace("[{status("9:12 pm", deep: 2)}] {question} ", "")
      .replace("[{status("9:15 pm", deep: 1)}] {question} ", "")
}

test "other words, slips and a second mention make no difference to a list" with scenarios {
  line = each(
    "The canal, then fog and rain, Chairman.",
    "close canal fog rain",
    "cannal, fog, canal, rain",
  )
  expect transcript("{three_open}{line}\n") == transcript(three_open + "canal, fog, rain\n")
}

test "a short list leaves the challenge on, and a list can finish one" with scenarios {
  output = transcript(three_open + "canal, fog\n")
  expect last_status(output) == status("9:15 pm", deep: 1)
  expect output.count(question) == 2

  finished = transcript(three_open + each("canal, fog\nrain\n", "canal\nfog, rain\n"))
  expect last_status(finished) == status("9:18 pm", deep: 0)
  expect finished.count(question) == 2
}

test "the Chair stops a list at the first wrong answer, and says if there was more" with scenarios {
  input = three_open + "canal, rain, fog\n"
  output = transcript(input)
  expect output.contains("Not rain, no. You were on fog, and I rule that digression abandoned.")
  expect output.contains("That is warning 1 of 3, for losing your thread. {unheard}")
  expect last_status(output) == status("9:12 pm", deep: 1, warnings: 1)
  expect last_status(transcript(input + "rain\n")) == status("9:15 pm", deep: 0, warnings: 1)
  expect transcript(three_open + "canal, xyzzy, rain\n") == output.replace(" {unheard}", "")
}

test "a list in the wrong order costs one warning, and only one answer is minuted" with scenarios {
  input = three_open + "rain, fog, canal\n"
  output = transcript(input)
  expect output.contains("You were on the canal, and I rule that digression abandoned.")
  expect last_status(output) == status("9:09 pm", deep: 2, warnings: 1)
  expect minutes_in(output) == minutes_in(transcript(three_open + "rain\n"))
  expect last_status(transcript(input + "fog, rain\n")) == status("9:15 pm", deep: 0, warnings: 1)
}

test "after a third warning, the word about the rest comes before the finale" with scenarios {
  output = transcript("bandstand\n".repeat(6) + three_open + "rain, fog\n")
  expect output.contains("That is warning 3 of 3, for losing your thread. {unheard}")
  expect output.contains("THE BANDSTAND IS LOST. The Clerk clears her throat.")
}

test "a list that's too long gets a reminder of how many are open, and no more" with scenarios {
  prompt = "[{status("9:09 pm", deep: 3)}] {question}"
  reminder = "(You have only 3 digressions open, Councillor. Try again.)"
  output = transcript(three_open + "canal, fog, rain, pigeons\n")
  expect output.contains(reminder)
  expect output == transcript(three_open).replace(prompt, "{prompt} {reminder} {prompt}")
  expect transcript(three_open + "canal, fog\nrain, fog\n").contains("only 1 digression open,")
}

test "outside a challenge, several subjects are turned away" with scenarios {
  output = transcript("rain, fog\n")
  expect output.contains("(One subject at a time, Councillor.)")
  expect last_status(output) == status("9:00 pm", deep: 0)
  expect minutes_in(output) == minutes_in(transcript(""))
}

test "a lettered list is four right answers" with scenarios {
  line = each(
    "a) geese b) canal c) fog d) rain",
    "a. geese b. canal c. fog d. rain",
    "a - geese b - canal c - fog d - rain",
  )
  four_open = "rain\nfog\ngeese\n"
  expect last_status(transcript(four_open)) == status("9:14 pm", deep: 4)
  expect last_status(transcript("{four_open}{line}\n")) == status("9:26 pm", deep: 0)
}

// A plain version of the rules for lists, which plays only single moves.
type ListModel { meeting: Meeting, printed: List<Text> = [] }

// `if_warned` is said after any warning.
fn ListModel.play(edit self, move: Move, if_warned: Str = "") {
  seen = @meeting.record.entries.size
  @meeting.play(move)
  for turn, entry in @meeting.record.entries {
    if turn < seen { continue }

    @printed.push(narration.narrate(entry, turn))
    if entry.event is :warned(_, _) { @printed.push(if_warned) }
  }
}

// Returns the kind of list that it was.
fn ListModel.hear(edit self, names: [Subject]) -> Text {
  if not @meeting.is_challenged {
    @printed.push("(One subject at a time, Councillor.)")
    return "not asked"
  }

  due = @meeting.record.open.reversed()
  if names.size > due.size {
    count = if due.size == 1 { "1 digression" } else { "{due.size} digressions" }
    @printed.push("(You have only {count} open, Councillor. Try again.)")
    return "too long"
  }

  for at, name in names {
    if @meeting.record.elapsed >= 180 { return "stopped by midnight" }

    has_more = at + 1 < names.size
    @play(:name(name), if_warned: if has_more { unheard } else { "" })
    if name != due[at] {
      return "wrong, more {has_more}, silenced {@meeting.is_over()}"
    }
  }

  "right, whole {names.size == due.size}"
}

// Returns some of the right answers. Once in `care` lists, one is left out, and a stray one is put
// in as often.
fn draw_list(meeting: Meeting, care: Int, edit rng: random.Rng) -> List<Subject> {
  var names = meeting.record.open.reversed()
  if rng.below(2) == 0 { names.truncate(rng.below(names.size + 1)) }
  if rng.below(care) == 0 and not names.is_empty() { _ = names.remove(rng.below(names.size)) }

  stray = Subject.all[rng.below(Subject.all.size)]
  if rng.below(care) == 0 and not names.has(stray) {
    names.insert(rng.below(names.size + 1), stray)
  }

  names
}

const separators: List<Text> = [", ", ",", " ", " and then ", "; xyzzy, ", ", pass, "]

fn spell_list(names: [Subject], edit rng: random.Rng) -> Text {
  var line: Text = ["", "close ", "Anyway, ", "back to "][rng.below(4)]
  for at, name in names {
    line.add("{name.full_name}{separators[rng.below(separators.size)]}")
    if rng.below(5) == 0 { line.add("{names[rng.below(at + 1)].full_name}, ") }
  }

  line
}

// Plays a game with lists, and holds all that's printed to the model's. Returns the kinds of list
// that were tried.
fn check_lists(seed: Int, is_rematch: Bool) -> Set<Text> {
  var rng = random.new(seed), input = "", kinds = Set<Text>()
  number = rng.below(10_000)
  care = [2, 4, 20][rng.below(3)]
  var model = ListModel { meeting: games.new_meeting(number, is_rematch) }, okafor = Okafor()
  model.printed.push(narration.introduction(model.meeting.record))
  while not model.meeting.is_over() {
    model.printed.push(narration.prompt(model.meeting, okafor.pass_note(model.meeting)))
    names = draw_list(model.meeting, care, edit rng)
    if names.size > 1 and (model.meeting.is_challenged or rng.below(8) == 0) {
      input.add("{spell_list(names, edit rng)}\n")
      kinds.add(model.hear(names))
    } else {
      move = games.fair_move(model.meeting, edit rng)
      input.add(line_for(move))
      model.play(move)
    }
  }

  record = model.meeting.record
  if not is_rematch and record.outcome() == :saved { model.printed.push(narration.rematch_offer()) }
  model.printed.extend([narration.minutes_ready(), minutes.write(record, number)])
  output = transcript(input, "--seed {number}{if is_rematch { " --rematch" } else { "" }}")
  expect output == one_line(model.printed.join(" "))
  kinds
}

test "a list comes to its answers one by one, anywhere in a game or a rematch" (
  seed: Int,
  is_rematch: Bool,
) with scenarios {
  _ = check_lists(seed, is_rematch)
}

test "all 9 kinds of list are met and match the model, in a game and in a rematch" with scenarios {
  is_rematch = each(false, true)
  var kinds = Set<Text>()
  for seed in 0..40 { kinds.add_all(check_lists(seed, is_rematch)) }
  expect kinds.size == 9
}
