// Slips, split names, titles, control codes and arrow keys, typed into the whole program.
import random
import server/scenarios
import ./main { last_status, status, three_open, transcript }

test "a stray letter after a plural is forgiven, in a list or alone" with scenarios {
  expect last_status(transcript("rain\ndrains\ncanal\ncanal, drainsd, rain\n"))
    == status("9:18 pm", deep: 0)
  expect last_status(transcript("pigeonsd\n")) == status("9:02 pm", deep: 1)
  expect last_status(transcript("hatsd\n")) == status("9:05 pm", deep: 2)
  expect transcript("hatsd\n") == transcript("hats\n")
}

test "an ordinary word isn't taken for an answer, wrong or right" with scenarios {
  output = transcript(three_open + "What was my point?\ncanal\nfrogs\n")
  expect output.contains("Cllr Ambler said \"What was my point?\".")
  expect output.contains("Cllr Ambler said \"frogs\".")
  expect output.count("CHAIR: Correct.") == 1 and not output.contains("That is warning")
}

test "a name can be split by a space or a hyphen" with scenarios {
  (split, whole) = each(("d rain", "drains"), ("d-rain", "drains"), ("by-pass", "bypass"))
  output = transcript("{split}\n")
  expect last_status(output) == status("9:05 pm", deep: 2)
  expect output == transcript("{whole}\n")
}

test "the band stand isn't the brass band" with scenarios {
  expect transcript("the band stand\n").contains("You have not yet finished with the bandstand")

  output = transcript("brass band\ntubas\ngeese\ngeese\ntubas\nthe band-stand\n")
  expect output.contains("Not the bandstand, no. You were on the brass band,")
}

test "an anecdote's title is one answer, though its words name two subjects" with scenarios {
  opened = "deckchairs\ncricket\nknees\n"
  expect last_status(transcript(opened + "The knee that foretells the weather!\n"))
    == status("9:12 pm", deep: 2)

  output = transcript(opened + "knees, weather\n")
  expect output.contains("Not rain, no.")
  expect last_status(output) == status("9:12 pm", deep: 1, warnings: 1)
}

test "a title takes its place in a list" with scenarios {
  line = each(
    "knees, the last ball against Upper Dawdling, rain",
    "the knee that foretells the weather, cricket, rain",
  )
  expect last_status(transcript("rain\ncricket\nknees\n{line}\n")) == status("9:18 pm", deep: 0)
}

test "a whole title opens its subject, and part of one doesn't" with scenarios {
  output = transcript("the man on level three\n")
  expect last_status(output) == status("9:02 pm", deep: 1)
  expect output == transcript("car parks\n")
  expect transcript("the man on level\n").contains("You know nothing about that,")
}

test "bytes that aren't text are just an unknown subject" with scenarios {
  expect transcript([0xff, 0, '\n']).contains("You know nothing about that,")
}

test "a tab is minuted as a space" with scenarios {
  expect transcript("hear\thear\nsit down\n").contains("said \"hear hear\"")
}

test "any other control code is minuted as U+FFFD, with what follows it" with scenarios {
  rest = each("[2J", "", "[", "O", "[@", "[E", "OP", "[d", "oD", "[1;5D", "D", "[[D")
  expect transcript("\u{1b}{rest}\n").contains("Cllr Ambler said \"\u{fffd}{rest}\".")
}

const up = "\u{1b}[A"
const right = "\u{1b}[C"
const left = "\u{1b}[D"

test "an arrow key doesn't spoil a list" with scenarios {
  line = each("canal, fog, {left}rain", "canal, {left}{right}fog, rain", "canal, fog, \u{1b}ODrain")
  output = transcript("{three_open}{line}\n")
  expect last_status(output) == status("9:18 pm", deep: 0)
  expect output == transcript(three_open + "canal, fog, rain\n")
}

test "an arrow key doesn't split a word, and isn't minuted" with scenarios {
  expect last_status(transcript("ra{left}in\n")) == status("9:02 pm", deep: 1)
  expect transcript("{up}\n") == transcript("\n")
  expect transcript("xyz{left}zy\n").contains("Cllr Ambler said \"xyzzy\".")
}

// Lines of each kind, some with control codes or characters of several bytes.
const assorted_lines: List<Text> = [
  "rain",
  "fog",
  "the canal",
  "canal, fog, rain",
  "band stand",
  "pidgeons",
  "the fête",
  "anyway",
  "back to rain",
  "pass",
  "help",
  "?",
  "friends",
  "minutes",
  "sit down",
  "",
  " hear,\thear 鳩 ",
  "[D",
  "\u{1b}",
  "\u{1b}[2J",
  "fog\u{1b}OA",
]

// Returns the input with arrow keys pressed at random, even between the bytes of a character.
fn with_arrow_keys(input: [u8], edit rng: random.Rng) -> List<u8> {
  var pressed = List<u8>()
  for byte in input {
    while rng.below(4) == 0 {
      pressed.extend([0x1b, "[O"[rng.below(2)], "ABCD"[rng.below(4)]])
    }

    pressed.push(byte)
  }

  pressed
}

test "arrow keys change nothing that's said or minuted, wherever they're pressed" (
  seed: Int,
  is_rematch: Bool,
) with scenarios {
  var rng = random.new(seed), input = three_open.repeat(rng.below(2))
  for line in rng.sample(assorted_lines, 10) { input.add("{line}\n") }

  options = if is_rematch { "--seed 2 --rematch" } else { "--seed 2" }
  expect transcript(with_arrow_keys(input, edit rng), options) == transcript(input, options)
}
