import ./commands { Command, named_by, parse }

const digressions: List<Subject> = Subject.all.filter(subject => subject != :bandstand)

fn title_of(subject: Subject) -> Text { anecdotes.about(subject).title }

// What may come before a name in a line, and after it.
const settings: List<(Text, Text)> = [
  ("", ""),
  ("'", "'!"),
  ("Which reminds me of the ", ", Chairman"),
  ("close ", ""),
  ("Anyway, ", "."),
  ("back to ", ""),
  ("canal ", " fog rain"),
  ("1. knees 2.", " 3. weather"),
  ("a) band stand b) ", " c) by-pass"),
]

test "a whole title does what its subject's name would, in any line, case or punctuation" {
  subject = each(digressions)
  title = title_of(subject)
  spellings = [
    title,
    title.upper_ascii(),
    title.replace("'", "").replace("-", ""),
    title.replace("'", "’").replace("-", " "),
    title.replace(" ", "-"),
    title.replace(" ", ",\t "),
  ]
  for spelling in spellings {
    for (before, after) in settings {
      line = "{before}{spelling}{after}"
      expect (line, parse(line)) == (line, parse("{before}{subject.full_name}{after}"))
    }
  }
}

test "any two titles can be typed side by side" {
  first = each(digressions)
  for second in digressions {
    line = "{title_of(first)} {title_of(second)}"
    expect (line, named_by(line)) == (line, if first == second { [first] } else { [first, second] })
  }
}

test "a title is never joined to the word beside it, and nothing is joined across one" {
  subject = each(digressions)
  for (before, after) in [("tub", "s"), ("d", "rain"), ("by", "pass")] {
    line = "{before} {title_of(subject)} {after}"
    expect (line, parse(line)) == (line, parse("{before}, {subject.full_name}, {after}"))
  }
}

// The words with another between each two, so that they can only be read one at a time.
fn word_by_word(words: [Text]) -> Command { parse(words.join(" um ")) }

test "a title with a word dropped, or a slip in one, is read word by word" {
  words: List<Text> = title_of(each(digressions)).words().map(word => "{word}")
  for at, word in words {
    for replacement in ["", "q{word}", word[1..]] {
      var changed = copy words
      changed[at] = replacement
      expect (changed, parse(changed.join(" "))) == (changed, word_by_word(changed))
    }
  }
}

test "the number in a title is part of it" {
  expect parse("a long wait for the number 9.") == :move(:name(:buses))
  expect parse("a long wait for the number {each("", "8", "99", "nine")}") == :unknown
}
