// Returns the subjects that a line names, if it isn't a closing line.
pub fn named_by(line: Str) -> List<Subject> {
  match parse(line) {
    :move(:name(subject)) => [subject]
    :several_subjects(named) => named
    else => []
  }
}

expect parse("Which reminds me, Chairman, of a goose.") == :move(:name(:geese))
expect parse("Aunt Maud's will") == :move(:name(:aunt_maud))
expect parse("the fête") == :move(:name(:fete))
expect parse("band stand") == :move(:name(:bandstand))
expect parse("geese, tubas") == :several_subjects([:geese, :tubas])

test "several subjects come in the order typed, once each, whatever else is in the line" {
  line = each(
    "canal, fog, rain",
    "canal,fog,rain",
    "The canal, then fog and rain, Chairman.",
    "cannal, fog, canal, rain",
    "canal, mist, fog, weather",
    "canal, xyzzy, fog, pass, rain",
  )
  expect parse(line) == :several_subjects([:canal, :fog, :rain])
}

expect parse("canal, cannal, the canal") == :move(:name(:canal))
expect parse("brass band, band stand") == :several_subjects([:brass_band, :bandstand])

expect parse("Anyway...") == :move(:anyway)

expect parse("close") == :move(:anyway)
  and parse("back") == :move(:anyway)
  and parse("back to") == :move(:anyway)

expect parse("Close\tthe pidgeons.") == :move(:close(:pigeons))
expect parse("back to the band stand") == :move(:back_to(:bandstand))
expect parse("I don't know") == :move(:pass)
expect parse("  sit   down ") == :move(:sit_down)
expect parse("?") == :help
expect parse("Friends?") == :friends and parse("friends, Romans") == :move(:name(:romans))
expect parse(" ") == :silence

test "only its first words make a closing line" {
  words = each("closer to", "closet", "anyways", "back in", "back tomorrow", "so anyway", "I close")
  expect parse("{words} rain") == :move(:name(:rain)) and parse("{words} that") == :unknown
}

test "a closing line that names several subjects is like any other that does" {
  expect parse("{each("close", "anyway", "back to")} fog, and then rain")
    == :several_subjects([:fog, :rain])
}

test "a line that begins with close is never taken for a digression" (rest: Text) {
  subject = each("", "fog")
  expect parse("close {rest} {subject}") is :move(:close(_) | :anyway) | :several_subjects(_)
}

test "any line can be parsed" (line: Text) { expect (parse(line) == :silence) == line.is_blank() }

expect parse("1canal2fog") == :several_subjects([:canal, :fog])
expect parse("1. close fog") == :move(:close(:fog)) and parse("2. pass") == :move(:pass)

// The limits that README.md gives.
expect parse("canal, fgo, rain") == :several_subjects([:canal, :rain])
expect parse("cana;, fog, rain") == :several_subjects([:fog, :rain])
expect parse("not rain, canal") == :several_subjects([:rain, :canal])
expect parse("clsoe fog") == :move(:name(:fog))
expect parse("band stnad") == :move(:name(:brass_band))
expect parse("redlion") == :unknown
