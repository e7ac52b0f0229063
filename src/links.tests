import graph
import unicode

expect are_linked(:bandstand, :pigeons) and are_linked(:pigeons, :bandstand)
expect not are_linked(:bandstand, :eels)
expect fact_linking(:bandstand, :eels) is none
expect fact_linking(:tubas, :brass_band) == "The brass band has five tubas and no tune."
expect ways_on(:geese, []) == [:canal, :pigeons, :romans, :tubas]
expect ways_on(:pigeons, [:hats, :pigeons]) == [:belgium, :geese]
expect first_step(:pigeons, :canal, [:pigeons]) == :geese
expect first_step(:pigeons, :canal, [:geese, :pigeons]) == :belgium
expect first_step(:pigeons, :canal, [:belgium, :geese, :hats, :pigeons]) is none

test "no subject is linked to itself, and no pair is linked twice" {
  for entry in web {
    expect entry.one != entry.other
    expect web.count(link => link.joins(entry.one, entry.other)) == 1
  }
}

test "each link's sentence mentions both of its ends" {
  for entry in web {
    words = unicode.split_where(unicode.lower(entry.fact), letter => not unicode.is_letter(letter))
    for end in [entry.one, entry.other] {
      expect end.keywords.words().any(keyword => words.has(keyword) or words.has("{keyword}s"))
    }
  }
}

test "every subject has at least four links" {
  subject = each(Subject.all)
  expect Subject.all.count(other => are_linked(subject, other)) >= 4
}

test "every subject can be reached from the bandstand" {
  reached = graph.reachable([Subject.bandstand], subject => ways_on(subject, []))
  expect reached.size == Subject.all.size
}

// std's breadth-first search, which goes forwards from the speaker.
fn first_step_by_graph(from: Subject, to: Subject, barred: [Subject]) -> Subject? {
  ways =
    graph.Graph.of_lists(Subject.all.map(subject => ways_on(subject, barred).map(way => Int(way))))
  path = try ways.shortest_path(Int(from), node => node == Int(to))
  Subject.all[try path.get(1)]
}

test "a hint agrees with another search" (from: Subject, to: Subject, outer: List<Subject>) {
  barred = outer + [from]
  expect first_step(from, to, barred) == first_step_by_graph(from, to, barred)
}
