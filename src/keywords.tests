import unicode
import ./anecdotes
import ./commands { named_by, parse }
import ./games { random_game }
import ./minutes
import ./narration

test "a subject can be named just as the game prints it, or shouted" {
  subject = each(Subject.all)
  expect parse(subject.full_name) == :move(:name(subject))
  expect parse(subject.full_name.upper_ascii()) == :move(:name(subject))
}

test "each keyword names its own subject" {
  subject = each(Subject.all)
  for keyword in subject.keywords.words() { expect parse(keyword) == :move(:name(subject)) }
}

test "a keyword that's split in two still names its own subject, anywhere in a line" {
  subject = each(Subject.all)
  gap = each(" ", "-")
  for keyword in subject.keywords.words() {
    for at in 1..keyword.size {
      split = "{keyword[..at]}{gap}{keyword[at..]}"
      for line in [split, "{split}s", "the {split}", "which reminds me of {split}, Chairman"] {
        expect (line, parse(line)) == (line, :move(:name(subject)))
      }
    }
  }
}

const joining_gaps: List<Text> = [
  " ",
  "   ",
  "\t",
  " \u{a0}",
  "-",
  "\u{2010}",
  "\u{2011}",
  "\u{ad}",
]

const parting_gaps: List<Text> = [
  ",",
  ") ",
  ". ",
  "/",
  " - ",
  "- ",
  " -",
  "--",
  "–",
  "' ",
  " ’",
  "4",
  " 4 ",
  "\u{1}",
]

test "two words make one name across white space or a single hyphen, and across nothing else" {
  subject = each(Subject.all)
  for keyword in subject.keywords.words() {
    for at in 1..keyword.size {
      (first, second) = (keyword[..at], keyword[at..])
      for gap in joining_gaps {
        line = "{first}{gap}{second}"
        expect (line, named_by(line)) == (line, [subject])
      }

      var apart = named_by(first)
      for named in named_by(second) { apart.push_unique(named) }
      for gap in parting_gaps {
        line = "{first}{gap}{second}"
        expect (line, named_by(line)) == (line, apart)
      }
    }
  }
}

test "no letter that marks an item of a list changes which subject it names" {
  (before, after) = each(("", ") "), ("", ". "), ("", " - "), ("(", ")"), ("'", "' "))
  for subject in Subject.all {
    for letter in "abcdefghijklmnopqrstuvwxyz".chars {
      for name in subject.keywords.words().list() + [subject.full_name] {
        mark = "{before}{letter}{after}"
        line = "{mark}{name} {mark}"
        expect (line, parse(line)) == (line, :move(:name(subject)))
      }
    }
  }
}

// Since a name may be typed as two words, neighbours might run together.
test "any two subjects can be named side by side" {
  first = each(Subject.all)
  for second in Subject.all.filter(subject => subject != first) {
    for left in first.keywords.words().list() + [first.full_name] {
      for right in second.keywords.words().list() + [second.full_name] {
        line = "{left} {right}"
        expect (line, parse(line)) == (line, :several_subjects([first, second]))
      }
    }
  }
}

test "one slip in a long word is forgiven" {
  expect parse(each("pidgeons", "pigons", "pigeans", "piegons", "pigeonn"))
    == :move(:name(:pigeons))
}

// Every way to add, drop, change or swap one letter, apart from the first.
fn slips_of(word: Str) -> List<Text> {
  var slips = List<Text>()
  for at in 1..=word.size {
    for letter in "aeszø".chars {
      slips.push("{word[..at]}{letter}{word[at..]}")
      if at < word.size { slips.push("{word[..at]}{letter}{word[at + 1..]}") }
    }

    if at < word.size { slips.push("{word[..at]}{word[at + 1..]}") }
    if at + 1 < word.size {
      slips.push("{word[..at]}{word[at + 1..at + 2]}{word[at..at + 1]}{word[at + 2..]}")
    }
  }

  slips
}

// These slips could be something else. Those in the first two rows are one slip from two subjects,
// as "ghose" is from a ghost and a goose. The rest make ordinary words, with or without a final s.
const unclear_slips = """
  beses bpass bpasss buass buees byass byasss ghose ghoses moion moions moton motons pants tebas
  tueas
  banes bases basess bends cares clack clacks cloak cloaks czars desks fates hates heats hones
  honess james loins masts maths moans motes pains panting pantings paring parings parsing parsings
  perking perkings pints reins roses seeds tease tubes wadding waddings weeding weedings
  """

test "any one slip that leaves five letters is forgiven, unless it could be something else" {
  subject = each(Subject.all)
  ending = each("", "s")
  for keyword in subject.keywords.words() {
    for slip in slips_of("{keyword}{ending}").filter(slip => slip.char_count() >= 5) {
      is_unclear = unclear_slips.words().has(slip)
      expect (slip, parse(slip))
        == (slip, if is_unclear { :unknown } else { :move(:name(subject)) })
    }
  }
}

test "a plural is forgiven no second slip, wrong first letter or ordinary word" {
  expect parse(each("drainsdd", "drainsds", "pidgeonsd", "trainsd", "ducks", "months", "trains"))
    == :unknown
}

expect parse("pigeøns") == :move(:name(:pigeons))
expect parse("costard") == :move(:name(:custard))
expect parse("jamø") == :unknown

test "a word that's neither a keyword nor a slip isn't mistaken for a subject" {
  expect parse(each("coffee", "trains", "cats", "ham", "pidgins", "s", "sssss", "42", "鳩"))
    == :unknown
}

test "an ordinary word that's spelled nearly like a subject isn't mistaken for it" {
  expect parse(each("On a point of order", "last month", "ducks", "banks", "she'd", "She’d"))
    == :unknown
  expect parse("which brings me to my point about pigeons") == :move(:name(:pigeons))
}

// The anecdotes, and all that's said and minuted in some games: a sample of correct English.
fn words_of_the_game() -> Set<Text> {
  var prose = ""
  for subject in Subject.all.filter(subject => subject != :bandstand) {
    it = anecdotes.about(subject)
    prose.add(" {it.title} {it.opening} {it.question} {it.ending}")
  }

  for seed in 0..40 {
    record = random_game(seed % 20, is_rematch: seed >= 20).record
    prose.add(" {narration.introduction(record)}")
    for turn, entry in record.entries { prose.add(" {narration.narrate(entry, turn)}") }
    prose.add(" {minutes.write(record, seed)}")
  }

  var words = Set<Text>()
  for word in unicode.split_where(unicode.lower(prose), letter => not unicode.is_letter(letter)) {
    if not word.is_empty() { words.add(word) }
  }

  words
}

test "a correctly spelled word names a subject just if it's one of that subject's keywords" {
  words = words_of_the_game()
  expect words.size > 1000
  for word in words {
    meant = Subject.all.first_where(subject => {
      subject.keywords.words().any(keyword => word == keyword or word == "{keyword}s")
    })

    named: Subject? = if parse(word) is :move(:name(subject)) { subject } else { none }
    expect (word, named) == (word, meant)
  }
}
