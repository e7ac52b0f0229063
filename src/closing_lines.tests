// Lines that begin with "anyway", "close" or "back to", typed into the whole program.
import random
import server/scenarios
import ./main { Line, last_status, spell, status, three_open, transcript }
import ./meeting { Meeting }
import ./subjects { Subject }

test "a digression can be closed by its name, or by what it goes back to" with scenarios {
  line = each(
    "close rain",
    "Anyway, rain.",
    "anyway, Chairman",
    "back to the bandstand",
    "anyway, back to the bandstand",
  )
  output = transcript("rain\n{line}\n")
  expect last_status(output) == status("9:03 pm", deep: 0)
  expect output == transcript("rain\nanyway\n")
}

test "closing by name tries the Chair's patience, as anyway does" with scenarios {
  output = transcript("rain\nfog\nanyway, back to rain\n")
  expect last_status(output) == status("9:06 pm", deep: 1)
  expect output.contains("9:05 pm Unprompted, Cllr Ambler disposed of fog. (1 min)")
  expect output.contains("9:06 pm The Chair demanded relevance, with 1 digression open.")
}

test "closing the wrong thing is refused and minuted, and costs nothing" with scenarios {
  output = transcript("rain\nfog\n" + "back to the bandstand\n".repeat(3) + "close the canal\n")
  expect output.count("CHAIR: Digressions are closed one at a time, Councillor, latest first.") == 3
  expect output.count("CHAIR: There is no such digression to close, Councillor.") == 1
  expect output.count(
    "9:05 pm Cllr Ambler tried to close a digression out of turn, naming the bandstand."
  ) == 3
  expect output.contains("9:05 pm Cllr Ambler tried to close the canal. It was not open.")
  expect last_status(output) == status("9:05 pm", deep: 2)
  expect not output.contains("ORDER!")
}

test "anyway can lead on to a new subject, but close can't" with scenarios {
  expect last_status(transcript("rain\nanyway, that reminds me of fog\n"))
    == status("9:05 pm", deep: 2)
  expect last_status(transcript("rain\nclose fog\n")) == status("9:02 pm", deep: 1)
}

test "a refused close neither counts towards a warning nor starts the count again" with scenarios {
  expect last_status(transcript("rain\nrain\nrain\nclose fog\n")).ends_with("warnings 0/3")
  expect last_status(transcript("rain\nrain\nrain\nclose fog\nrain\n")).ends_with("warnings 1/3")
}

test "in a challenge, a closing line is an answer just if it names a subject" with scenarios {
  var input = three_open + "anyway, Chairman\n"
  expect transcript(input).contains("Name the digression.")
  expect last_status(transcript(input)) == status("9:09 pm", deep: 3)

  input.add("close the canal\n")
  expect transcript(input).contains("CHAIR: Correct.")
  expect last_status(transcript(input)) == status("9:12 pm", deep: 2)

  input.add("close rain\n")
  expect transcript(input).contains("You were on fog, and I rule that digression abandoned.")
  expect last_status(transcript(input)) == status("9:12 pm", deep: 1, warnings: 1)
}

test "there's nothing to close at the bandstand, and no warning for trying" with scenarios {
  output = transcript("back to the bandstand\n".repeat(3))
  expect output.count("CHAIR: There is nothing to close.") == 3
  expect last_status(output) == status("9:00 pm", deep: 0)
  expect output == transcript("anyway\n".repeat(3))
}

test "in a challenge, back to offers the subject that it names, as help says" with scenarios {
  output = transcript(three_open + "help\nback to fog\n", each("--seed 2", "--seed 2 --rematch"))
  expect output.count("Always name the one that you are closing, even after back to.") == 2
  expect output.contains("Not fog, no. You were on the canal,")
}

// Ways to begin a closing line, and whether the first word is "close".
const closing_words: List<(Text, Bool)> = [
  ("anyway", false),
  ("  ANYWAY...", false),
  ("Anyway, that reminds me of", false),
  ("anyway, close", false),
  ("back to", false),
  ("(Back-to)", false),
  ("close", true),
  ("\"Close\":", true),
  ("close, and go back to", true),
]

// What a closing line should come to: the same as a plain line, or a refusal.
type Meaning = plain(Line) | out_of_turn(Subject) | not_open(Subject)

fn meaning_of(named: Subject?, says_close: Bool, meeting: Meeting) -> Meaning {
  subject = named else return :plain(:anyway)
  if meeting.is_challenged { return :plain(:name(subject)) }

  way_back = meeting.record.open.reversed() + [Subject.bandstand]
  match way_back.find(subject) {
    some(0 | 1) => :plain(:anyway)
    some(_) => :out_of_turn(subject)
    none => if says_close { :not_open(subject) } else { :plain(:name(subject)) }
  }
}

// Names nothing, something on the way back, a way on, or anything at all.
fn draw_subject(meeting: Meeting, edit rng: random.Rng) -> Subject? {
  match rng.below(5) {
    0 => none
    1 | 2 => rng.choice(meeting.record.open + [Subject.bandstand])
    3 => rng.choice(meeting.record.ways_on())
    else => rng.choice(Subject.all)
  }
}

// Replaces each of the text's `marks` with the next of `replacements`.
fn replace_in_turn(text: Str, mark: Str, replacements: [Text]) -> Text {
  parts = text.split_text(mark).list()
  expect parts.size == replacements.size + 1
  var replaced = "{parts[0]}"
  for index, replacement in replacements { replaced.add("{replacement}{parts[index + 1]}") }
  replaced
}

// Plays a game with closing lines, and again with the plain lines that they should come to. A pass
// stands in for each refusal, since outside a challenge it's minuted and changes nothing else.
// Returns the kinds of closing line that were tried.
fn check_closing_lines(seed: Int) -> Set<Text> {
  var meeting = Meeting(2), rng = random.new(seed), kinds = Set<Text>()
  var own_words = "", plain_words = "", rulings = List<Text>(), items = List<Text>()
  while not meeting.is_over() {
    var line = Line.follow, typed = spell(line, meeting).0
    if rng.below(if meeting.is_challenged { 8 } else { 2 }) == 0 {
      (words, says_close) = closing_words[rng.below(closing_words.size)]
      named = draw_subject(meeting, edit rng)
      typed = "{words} {named?.full_name else "Chairman"}!"
      meaning = meaning_of(named, says_close, meeting)
      line = if meaning is :plain(plain) { plain } else { :pass }
      match meaning {
        :plain(:anyway) => kinds.add("anyway {meeting.is_challenged} {named is none}")
        :plain(_) => kinds.add("name {meeting.is_challenged}")
        :out_of_turn(subject) => {
          kinds.add("out of turn {subject == :bandstand}")
          rulings.push("Digressions are closed one at a time, Councillor, latest first.")
          items.push("tried to close a digression out of turn, naming {subject.full_name}.")
        }
        :not_open(subject) => {
          kinds.add("not open {meeting.record.open.is_empty()}")
          rulings.push("There is no such digression to close, Councillor.")
          items.push("tried to close {subject.full_name}. It was not open.")
        }
      }
    }

    (plain_line, some(move)) = spell(line, meeting) else panic("each of these lines is a move")
    own_words.add("{typed}\n")
    plain_words.add("{plain_line}\n")
    meeting.play(move)
  }

  var expected = transcript(plain_words)
  expected = replace_in_turn(expected, "I have not asked you anything, Councillor. Yet.", rulings)
  expected =
    replace_in_turn(expected, "declined to answer a question. There had not been one.", items)
  expect transcript(own_words) == expected
  kinds
}

test "a closing line comes to the right plain line or refusal, anywhere in a game" (seed: Int)
    with scenarios {
  _ = check_closing_lines(seed)
}

test "all 9 kinds of closing line are met, and come to the right plain line or refusal"
    with scenarios {
  var kinds = Set<Text>()
  for seed in 0..10 { kinds.add_all(check_closing_lines(seed)) }
  expect kinds.size == 9
}
