import unicode
import ./anecdotes
import ./games { random_game }
import ./minutes
import ./narration

// Returns the subjects that a line names, if it isn't a closing line.
pub fn named_by(line: Str) -> List<Subject> {
  match parse(line) {
    :name(subject) => [subject]
    :several_subjects(named) => named
    else => []
  }
}

test "a subject can be named just as the game prints it, or shouted" {
  subject = each(Subject.all)
  expect parse(subject.full_name) == :name(subject)
  expect parse(subject.full_name.upper_ascii()) == :name(subject)
}

test "each keyword names its own subject" {
  subject = each(Subject.all)
  for keyword in subject.keywords.words() { expect parse(keyword) == :name(subject) }
}

test "a keyword that's split in two still names its own subject, anywhere in a line" {
  subject = each(Subject.all)
  gap = each(" ", "-")
  for keyword in subject.keywords.words() {
    for at in 1..keyword.size {
      split = "{keyword[..at]}{gap}{keyword[at..]}"
      for line in [split, "{split}s", "the {split}", "which reminds me of {split}, Chairman"] {
        expect (line, parse(line)) == (line, :name(subject))
      }
    }
  }
}

const joining_gaps: List<Text> = [
  " ",
  "   ",
  "\t",
  " \u{a0}",
  "-",
  "\u{2010}",
  "\u{2011}",
  "\u{ad}",
]

const parting_gaps: List<Text> = [
  ",",
  ") ",
  ". ",
  "/",
  " - ",
  "- ",
  " -",
  "--",
  "–",
  "' ",
  " ’",
  "4",
  " 4 ",
  "\u{1}",
]

test "two words make one name across white space or a single hyphen, and across nothing else" {
  subject = each(Subject.all)
  for keyword in subject.keywords.words() {
    for at in 1..keyword.size {
      (first, second) = (keyword[..at], keyword[at..])
      for gap in joining_gaps {
        line = "{first}{gap}{second}"
        expect (line, named_by(line)) == (line, [subject])
      }

      var apart = named_by(first)
      for named in named_by(second) { apart.push_unique(named) }
      for gap in parting_gaps {
        line = "{first}{gap}{second}"
        expect (line, named_by(line)) == (line, apart)
      }
    }
  }
}

test "no letter that marks an item of a list changes which subject it names" {
  (before, after) = each(("", ") "), ("", ". "), ("", " - "), ("(", ")"), ("'", "' "))
  for subject in Subject.all {
    for letter in "abcdefghijklmnopqrstuvwxyz".chars {
      for name in subject.keywords.words().list() + [subject.full_name] {
        mark = "{before}{letter}{after}"
        line = "{mark}{name} {mark}"
        expect (line, parse(line)) == (line, :name(subject))
      }
    }
  }
}

expect parse("Which reminds me, Chairman, of a goose.") == :name(:geese)
expect parse("Aunt Maud's will") == :name(:aunt_maud)
expect parse("the fête") == :name(:fete)
expect parse("band stand") == :name(:bandstand)
expect parse("geese, tubas") == :several_subjects([:geese, :tubas])

test "several subjects come in the order typed, once each, whatever else is in the line" {
  line = each(
    "canal, fog, rain",
    "canal,fog,rain",
    "The canal, then fog and rain, Chairman.",
    "cannal, fog, canal, rain",
    "canal, mist, fog, weather",
    "canal, xyzzy, fog, pass, rain",
  )
  expect parse(line) == :several_subjects([:canal, :fog, :rain])
}

expect parse("canal, cannal, the canal") == :name(:canal)
expect parse("brass band, band stand") == :several_subjects([:brass_band, :bandstand])

// Since a name may be typed as two words, neighbours might run together.
test "any two subjects can be named side by side" {
  first = each(Subject.all)
  for second in Subject.all.filter(subject => subject != first) {
    for left in first.keywords.words().list() + [first.full_name] {
      for right in second.keywords.words().list() + [second.full_name] {
        line = "{left} {right}"
        expect (line, parse(line)) == (line, :several_subjects([first, second]))
      }
    }
  }
}

test "one slip in a long word is forgiven" {
  expect parse(each("pidgeons", "pigons", "pigeans", "piegons", "pigeonn")) == :name(:pigeons)
}

test "a word that's neither a keyword nor a slip isn't mistaken for a subject" {
  expect parse(each("coffee", "trains", "cats", "ham", "pidgins", "s", "sssss", "42", "鳩"))
    == :unknown
}

test "an ordinary word that's spelled nearly like a subject isn't mistaken for it" {
  expect parse(each("On a point of order", "last month", "ducks", "banks", "she'd", "She’d"))
    == :unknown
  expect parse("which brings me to my point about pigeons") == :name(:pigeons)
}

// The anecdotes, and all that's said and minuted in some games: a sample of correct English.
fn words_of_the_game() -> Set<Text> {
  var prose = ""
  for subject in Subject.all.filter(subject => subject != :bandstand) {
    it = anecdotes.about(subject)
    prose.add(" {it.title} {it.opening} {it.question} {it.ending}")
  }

  for seed in 0..40 {
    record = random_game(seed % 20, is_rematch: seed >= 20).record
    prose.add(" {narration.introduction(record)}")
    for turn, entry in record.entries { prose.add(" {narration.narrate(entry, turn)}") }
    prose.add(" {minutes.write(record, seed)}")
  }

  var words = Set<Text>()
  for word in unicode.split_where(unicode.lower(prose), letter => not unicode.is_letter(letter)) {
    if not word.is_empty() { words.add(word) }
  }

  words
}

test "a correctly spelled word names a subject just if it's one of that subject's keywords" {
  words = words_of_the_game()
  expect words.size > 1000
  for word in words {
    meant = Subject.all.first_where(subject => {
      subject.keywords.words().any(keyword => word == keyword or word == "{keyword}s")
    })

    named: Subject? = if parse(word) is :name(subject) { subject } else { none }
    expect (word, named) == (word, meant)
  }
}

expect parse("Anyway...") == :anyway
expect parse("close") == :anyway and parse("back") == :anyway and parse("back to") == :anyway
expect parse("Close\tthe pidgeons.") == :close(:pigeons)
expect parse("back to the band stand") == :back_to(:bandstand)
expect parse("I don't know") == :pass
expect parse("  sit   down ") == :sit_down
expect parse("?") == :help
expect parse("Friends?") == :friends and parse("friends, Romans") == :name(:romans)
expect parse(" ") == :silence

test "only its first words make a closing line" {
  words = each("closer to", "closet", "anyways", "back in", "back tomorrow", "so anyway", "I close")
  expect parse("{words} rain") == :name(:rain) and parse("{words} that") == :unknown
}

test "a closing line that names several subjects is like any other that does" {
  expect parse("{each("close", "anyway", "back to")} fog, and then rain")
    == :several_subjects([:fog, :rain])
}

test "a line that begins with close is never taken for a digression" (rest: Text) {
  subject = each("", "fog")
  expect parse("close {rest} {subject}") is :close(_) | :anyway | :several_subjects(_)
}

test "any line can be parsed" (line: Text) { expect (parse(line) == :silence) == line.is_blank() }

// Every way to add, drop, change or swap one letter, apart from the first.
fn slips_of(word: Str) -> List<Text> {
  var slips = List<Text>()
  for at in 1..=word.size {
    for letter in "aeszø".chars {
      slips.push("{word[..at]}{letter}{word[at..]}")
      if at < word.size { slips.push("{word[..at]}{letter}{word[at + 1..]}") }
    }

    if at < word.size { slips.push("{word[..at]}{word[at + 1..]}") }
    if at + 1 < word.size {
      slips.push("{word[..at]}{word[at + 1..at + 2]}{word[at..at + 1]}{word[at + 2..]}")
    }
  }

  slips
}

// These slips could be something else. Those in the first two rows are one slip from two subjects,
// as "ghose" is from a ghost and a goose. The rest make ordinary words, with or without a final s.
const unclear_slips = """
  beses bpass bpasss buass buees byass byasss ghose ghoses moion moions moton motons pants tebas
  tueas
  banes bases basess bends cares clack clacks cloak cloaks czars desks fates hates heats hones
  honess james loins masts maths moans motes pains panting pantings paring parings parsing parsings
  perking perkings pints reins roses seeds tease tubes wadding waddings weeding weedings
  """

test "any one slip that leaves five letters is forgiven, unless it could be something else" {
  subject = each(Subject.all)
  ending = each("", "s")
  for keyword in subject.keywords.words() {
    for slip in slips_of("{keyword}{ending}").filter(slip => slip.char_count() >= 5) {
      is_unclear = unclear_slips.words().has(slip)
      expect (slip, parse(slip)) == (slip, if is_unclear { :unknown } else { :name(subject) })
    }
  }
}

test "a plural is forgiven no second slip, wrong first letter or ordinary word" {
  expect parse(each("drainsdd", "drainsds", "pidgeonsd", "trainsd", "ducks", "months", "trains"))
    == :unknown
}

expect parse("pigeøns") == :name(:pigeons)
expect parse("costard") == :name(:custard)
expect parse("jamø") == :unknown

expect parse("1canal2fog") == :several_subjects([:canal, :fog])
expect parse("1. close fog") == :close(:fog) and parse("2. pass") == :pass

// The limits that README.md gives.
expect parse("canal, fgo, rain") == :several_subjects([:canal, :rain])
expect parse("cana;, fog, rain") == :several_subjects([:fog, :rain])
expect parse("not rain, canal") == :several_subjects([:rain, :canal])
expect parse("clsoe fog") == :name(:fog)
expect parse("band stnad") == :name(:brass_band)
expect parse("redlion") == :unknown
