test "every subject but the bandstand has an anecdote" {
  subject = each(Subject.all)
  expect by_subject.has(subject) == (subject != :bandstand)
}

test "no two subjects share any material" {
  texts = by_subject.values().flat_map(it => [it.title, it.opening, it.question, it.ending])
  expect Set.of(texts).size == texts.size
}

test "a wrapped line is joined up" {
  text = "subject: eels\ntitle: a\nopening: b\n  c\nquestion: d\nending: e\n"
  expect parse(text).get(:eels)
    == Anecdote { title: "a", opening: "b c", question: "d", ending: "e" }
}

expect about(:geese).question == "How did the goose vote?"
