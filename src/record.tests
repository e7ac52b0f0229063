test "digressions nest, and a deeper one lasts longer" {
  var record = Record()
  record.enter(:digressed(:bandstand, :pigeons))
  record.enter(:digressed(:pigeons, :geese))
  expect record.open == [:pigeons, :geese]
  expect record.subject() == :geese and record.outer_subject() == :pigeons

  record.enter(:closed(:geese, :pigeons))
  expect record.open == [:pigeons] and record.outer_subject() == :bandstand
  expect record.entries.map(entry => (entry.at, entry.minutes)) == [(0, 2), (2, 3), (5, 1)]
  expect record.elapsed == 6
}

test "a subject earns nothing the second time, even by another link" {
  var record = Record()
  record.enter(:digressed(:bandstand, :paint))
  record.enter(:closed(:paint, :bandstand))
  record.enter(:digressed(:bandstand, :car_parks))
  before = record.elapsed

  record.enter(:digressed(:car_parks, :paint))
  record.enter(:closed(:paint, :car_parks))
  expect record.elapsed == before
}

test "an abandoned anecdote can be finished later, and only its ending earns time" {
  var record = Record()
  record.enter(:digressed(:bandstand, :paint))
  record.enter(:challenged(1))
  record.enter(:abandoned(:paint, none, 0))
  record.enter(:warned(:lost_thread, 1))
  record.enter(:digressed(:bandstand, :paint))
  record.enter(:challenged(1))
  record.enter(:recalled(:paint, 0))
  record.enter(:digressed(:bandstand, :paint))
  record.enter(:closed(:paint, :bandstand))
  expect record.entries.map(entry => entry.minutes) == [2, 0, 0, 0, 0, 0, 3, 0, 0]
}
