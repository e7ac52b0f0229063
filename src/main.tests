// These tests run the real main on a simulated machine. The helpers at the top are shared with the
// other files that do so, such as lists.tests.
import unicode
import server/scenarios { CommandResult, run_command }
import ./games { known_deal, one_line, time_of_day }
import ./subjects { Subject }

fn run(options: Str, input: [u8] = [], program: concurrent fn() -> u8 = main) -> CommandResult {
  var result = CommandResult {}
  scenarios.run(program, autostart: false, () => { result = run_command(options, input) })
  result
}

// Plays a game, and returns what it printed as one line, so that tests don't depend on wrapping.
pub fn transcript(
  input: [u8],
  options: Str = "--seed 2",
  program: concurrent fn() -> u8 = main,
) -> Text {
  result = run(options, input, program)
  expect result.exit_code == 0 and result.stderr == ""
  one_line(result.stdout)
}

// Stands in for main, since no meeting number is known to give this deal.
pub fn known_rematch() -> u8 {
  hold_meeting(2, known_deal) catch e { panic("{e}") }

  0
}

// In meeting 2, these lines bring a challenge at 9:09 pm.
pub const three_open = "rain\nfog\ncanal\n"

pub const question = "Which digression do you close?"

// What a prompt's status line should say at this time, such as "9:03 pm".
pub fn status(time: Str, deep: Int, warnings: Int = 0) -> Text {
  elapsed = List.filled_by(180, minute => time_of_day(minute)).find(time) else panic("no {time}")
  "{time} | {180 - elapsed} minutes to go | {deep} deep | warnings {warnings}/3"
}

// The status line of the last prompt.
pub fn last_status(output: Str) -> Text {
  (_, some(prompt)) = output.cut_last('[') else panic("there was no prompt")
  prompt.cut(']').0
}

test "the example in README.md prints what's shown there" with scenarios {
  shown = """
    [9:00 pm | 180 minutes to go | 0 deep | warnings 0/3]
    ...
    You are on the bandstand, which reminds you of: the brass band, car parks,
    deckchairs, the fete, paint, pigeons, Queen Victoria, rain, weddings.

    YOU:         Which reminds me, Chairman, of rain. In the bandstand one gets the
                 same rain, but later. We get nine kinds of rain here, and I
    ...
    CHAIR:       ORDER! I have been very patient, and at one point asleep. You have
                 3 digressions open. Close them by name, latest first.

    [9:09 pm | 171 minutes to go | 3 deep | warnings 0/3]
    Which digression do you close?

    YOU:         I was telling you about the draining of the canal. It was the
                 plug. The canal was next seen in the cellar of the Bowls Club.
                 (For 3 minutes, you let this sink in.)
    CHAIR:       Correct. That leaves 2.
    ...
    THE BANDSTAND IS LOST.
    """

  output = run("--seed 2", three_open + "canal, fog, rain\nsit down\n").stdout
  for excerpt in shown.split_text("\n...\n") { expect output.contains(excerpt) }
}

test "a digression is spun out of its link and its anecdote" with scenarios {
  output = transcript("pigeons\nanyway\n")
  expect output.contains(
    "YOU: Which reminds me, Chairman, of pigeons. The roof of the bandstand is held down chiefly by "
      + "pigeons. People call the pigeon common,"
  )
  expect output.contains("You are on pigeons, which reminds you of: Belgium, geese, hats.")
  expect output.contains(
    "about the pigeon that came home late. The message said \"Disregard previous pigeon\"."
  )
  expect last_status(output) == status("9:03 pm", deep: 0)
}

test "a subject that's out of reach gets a ruling and a whisper" with scenarios {
  expect transcript("eels\n").contains(
    "It is too far from the bandstand to eels. (Cllr Okafor, beside you, whispers: \"Try the brass "
      + "band first.\")"
  )
}

test "following the note and the whisper sets a listener off" with scenarios {
  output = transcript("ferrets\nbrass band\nferrets\n")
  expect output.contains("Get onto ferrets. Cllr Stubbs won't be able to resist.")
  expect output.contains("Try the brass band first.")
  expect output.contains("STUBBS: I had a ferret.")
  expect output.contains("Cllr Stubbs spoke on ferrets, with feeling. (7 min)")
}

test "a repeat is marked in advance, and the clock stands still for it" with scenarios {
  output = transcript("pigeons\nanyway\npigeons\n")
  expect output.contains("pigeons (again)")
  expect output.contains("pigeons at 9:00 pm")
  expect last_status(output) == status("9:03 pm", deep: 1)
}

test "the Chair counts the digressions, and rules on each answer" with scenarios {
  output = transcript(three_open + "canal\nrain\nrain\n")
  expect output.contains("You have 3 digressions open.")
  expect output.contains("CHAIR: Correct. That leaves 2.")
  expect output.contains(
    "CHAIR: Not rain, no. You were on fog, and I rule that digression abandoned. That leaves 1."
  )
  expect output.contains("Why did the car in front stop?")
  expect output.contains("CHAIR: Correct. We are back at the bandstand.")
}

test "nothing gives away the answers to a challenge" with scenarios {
  output = transcript(three_open + "help\nminutes\nanyway\ncanal\nsit down\n")
  (_, some(challenge)) = output.cut_text("ORDER!") else panic("there was no challenge")
  (questions, _) = challenge.cut_text("Have you finished?")
  words = unicode.split_where(questions, letter => not unicode.is_letter(letter))
  expect not words.has("fog") and not words.has("rain")
}

test "at the end, the Chair lists what's still open" with scenarios {
  output = transcript("rain\nfog\n" + "fog\n".repeat(9))
  expect output.contains("That is warning 3 of 3")
  expect output.contains("You will be heard no further. You leave open, latest first: fog, rain.")
  expect output.contains("THE BANDSTAND IS LOST.")
}

test "midnight cuts a two-link move short" with scenarios {
  input = "Belgium\numbrellas\numbrellas, buses, Belgium, the brass band\n"
    + "ladders\nmoths\nmoths, the library, ladders, paint\n"
    + "knees\nrain\nferrets\nferrets, drains, rain, cricket, knees, deckchairs\n"
    + "hats\nsheds\ngeese\ngeese, tubas, sheds, hedgehogs, hats, pigeons\n"
    + "tea\nsubmarines\n"
  expect last_status(transcript(input)) == status("11:57 pm", deep: 4)

  output = transcript(input + "eels\n")
  expect output.contains(
    "11:57 pm Cllr Ambler passed from submarines to the canal, and began on the draining of the "
      + "canal. (6 min) 12:03 am The motion was found to have expired at midnight."
  )
  expect output.contains(
    "You leave open, latest first: the canal, submarines, marrows, tea, Queen Victoria."
  )
  expect output.contains("THE BANDSTAND IS SAVED.")
}

test "the end of the input is the end of the speech" with scenarios {
  output = transcript("")
  expect output.contains("THE BANDSTAND IS LOST.")
  expect output.ends_with("E. Tibbs (Miss), Clerk")
}

test "a line may end with CR LF, and the last needs no ending" with scenarios {
  input = "rain\r\nxyzzy\r\nfog"
  expect run("--seed 2", input) == run("--seed 2", "rain\nxyzzy\nfog\n")
  expect last_status(transcript(input)) == status("9:05 pm", deep: 2)
}

test "\"But I digress\" does what anyway does" with scenarios {
  output = transcript("rain\nBut I digress.\n")
  expect last_status(output) == status("9:03 pm", deep: 0)
  expect output == transcript("rain\nanyway\n")
}

test "sit, quit and exit do what sit down does" with scenarios {
  expect transcript("rain\n{each("sit", "quit", "exit")}\n") == transcript("rain\nsit down\n")
}

test "\"I forget\" and \"No idea\" do what pass does" with scenarios {
  output = transcript("{three_open}{each("I forget", "No idea!")}\n")
  expect last_status(output) == status("9:09 pm", deep: 2, warnings: 1)
  expect output == transcript(three_open + "pass\n")
}

// `follow` names the first way on, or in a challenge gives the right answer.
pub type Line = follow | name(Subject) | anyway | pass | unknown | blank | help | minutes | several

// Returns what the player types, and the move that it's meant as, if it's a single move.
pub fn spell(line: Line, meeting: Meeting) -> (Text, Move?) {
  match line {
    :follow => {
      here = meeting.record.subject()
      next = if meeting.is_challenged { here } else { meeting.record.ways_on().first() else here }
      spell(:name(next), meeting)
    }
    :name(subject) => ("Which reminds me of {subject.full_name}", :name(subject))
    :anyway => ("anyway", :anyway)
    :pass => ("pass", :pass)
    :unknown => ("  the rates ", :mutter("the rates"))
    :blank => (" ", none)
    :help => ("help", none)
    :minutes => ("minutes", none)
    :several => ("geese and tubas", none)
  }
}

test "each move is played once, heard in order and minuted, and no other line is" (
  lines: List<Line>,
) with scenarios {
  var meeting = Meeting(2), input = ""
  for line in lines {
    if meeting.is_over() { break }

    (typed, move) = spell(line, meeting)
    input.add("{typed}\n")
    if move is some(meant) { meeting.play(meant) }
    if line == :several { _ = meeting.play_list([:geese, :tubas]) }
  }

  if not meeting.is_over() { meeting.play(:sit_down) }

  var rest = transcript(input)
  for turn, entry in meeting.record.entries {
    said = one_line(narration.narrate(entry, turn))
    (_, some(after)) = rest.cut_text(said) else panic("this wasn't said in its place: {said}")
    rest = "{after}"
  }

  expect rest == " {narration.minutes_ready()} {one_line(minutes.write(meeting.record, 2))}"
}

test "a line that isn't a move gets its own reply" with scenarios {
  expect transcript("geese and tubas\n").contains("(One subject at a time, Councillor.)")
  expect transcript("minutes\n").contains("The minutes will be read at the end")
  expect transcript("help\n").count("Type help to see this again.") == 2
}

test "help mentions closing by name, and the price of a two-link move" with scenarios {
  output = transcript("help\n")
  expect output.count("close it by name") == 2
  expect output.count("may bring the Chair in unannounced") == 2
}

test "the introduction and help tell of lists, in a rematch too" with scenarios {
  output = transcript("help\n", each("--seed 2", "--rematch"))
  expect output.count("several on one line. He stops a list at its first wrong answer.") == 2
}

test "the introduction and help explain the rematch, but only in one" with scenarios {
  rule = "You need 1, 2 and then 3 friends"
  expect transcript("help\n", "--rematch").count(rule) == 2
  expect not transcript("help\n").contains("rematch")
}

test "the number in the minutes replays a meeting or a rematch that had no seed" with scenarios {
  options = each("", "--rematch")
  input = three_open + "pass\n"
  first = run(options, input)
  (_, some(rest)) = first.stdout.cut_text("meeting no. ") else panic("there are no minutes")
  expect run("{options} --seed {rest.cut(',').0}", input) == first
}

test "a bad option is named on standard error, and the exit code is 2" with scenarios {
  (options, name) = each(("--seed x", "--seed"), ("--bogus", "--bogus"))
  result = run(options)
  expect result.exit_code == 2 and result.stdout == "" and result.stderr.contains(name)
}

test "--help names the options, and starts no meeting" with scenarios {
  output = transcript("", "--help")
  expect output.contains("--seed") and output.contains("--rematch")
  expect not output.contains("WHICH REMINDS ME") and not output.contains("9:00 pm")
}
