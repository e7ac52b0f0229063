test "a subject can be named just as the game prints it, or shouted" {
  subject = each(Subject.all)
  expect parse(subject.title) == :name(subject)
  expect parse(subject.title.upper_ascii()) == :name(subject)
}

test "each keyword names its own subject" {
  subject = each(Subject.all)
  for keyword in subject.keywords.words() { expect parse(keyword) == :name(subject) }
}

expect parse("Which reminds me, Chairman, of a goose.") == :name(:geese)
expect parse("Aunt Maud's will") == :name(:aunt_maud)
expect parse("the fête") == :name(:fete)
expect parse("band stand") == :name(:bandstand)
expect parse("geese, tubas") == :several_subjects

test "one slip in a long word is forgiven" {
  expect parse(each("pidgeons", "pigons", "pigeans", "piegons", "pigeonn")) == :name(:pigeons)
}

test "other words aren't mistaken for subjects" {
  expect parse(each("coffee", "trains", "cats", "ham", "pidgins", "s", "42", "鳩")) == :unknown
}

expect parse("Anyway...") == :anyway
expect parse("I don't know") == :pass
expect parse("  sit   down ") == :sit_down
expect parse("?") == :help
expect parse(" ") == :silence

test "any line can be parsed" (line: Text) { expect (parse(line) == :silence) == line.is_blank() }
