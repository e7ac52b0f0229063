import graph

const neighbours: List<List<Subject>> = Subject.all.map(subject => links.ways_on(subject, []))

// Counts the links from the bandstand by std's search, and not by the one that made the deal.
fn distance(to: Subject, barred: [Subject]) -> Int? {
  ways = graph.Graph.of_lists(neighbours.map(next => {
    next.filter(way => not barred.has(way)).map(way => Int(way))
  }))

  path = try ways.shortest_path(Int(Subject.bandstand), node => node == Int(to))
  path.size - 1
}

fn check_limits(dealt: Deal) {
  expect Set.of(dealt.pets + dealt.sores).size == 8
  for waverer in Waverer.all {
    pet = dealt.pet_of(waverer)
    expect distance(pet, barred: []) == 3 and pet is not :ferrets | :submarines | :moths | :eels
    expect distance(pet, barred: dealt.sores) is some(3 | 4)
    expect distance(dealt.sore_of(waverer), barred: []) is some(1 | 2)
  }
}

test "meetings 0 to 999 have deals within the limits, and at least 100 different ones" {
  var deals = Set<List<Subject>>()
  for seed in 0..1000 {
    dealt = deal(seed)
    check_limits(dealt)
    deals.add(dealt.pets + dealt.sores)
  }

  expect deals.size >= 100
}

test "any meeting's deal is within the limits, and the same each time" (seed: Int) {
  check_limits(deal(seed))
  expect deal(seed) == deal(seed)
}
