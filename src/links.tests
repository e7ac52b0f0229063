import graph

expect are_linked(:bandstand, :pigeons) and are_linked(:pigeons, :bandstand)
expect not are_linked(:bandstand, :eels)
expect fact_linking(:bandstand, :eels) is none
expect fact_linking(:tubas, :brass_band) == "The brass band has five tubas and no tune."
expect neighbours(:geese) == [:canal, :pigeons, :romans, :tubas]

test "no subject is linked to itself, and no pair is linked twice" {
  for entry in web {
    expect entry.one != entry.other
    expect web.count(link => link.joins(entry.one, entry.other)) == 1
  }
}

test "every subject offers a choice of ways on" { expect neighbours(each(Subject.all)).size >= 4 }

test "every subject can be reached from the bandstand" {
  reached = graph.reachable([Subject.bandstand], subject => neighbours(subject))
  expect reached.size == Subject.all.size
}
