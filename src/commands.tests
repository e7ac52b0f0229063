// Returns the subjects that a line names, if it isn't a closing line.
pub fn named_by(line: Str) -> List<Subject> {
  match parse(line) {
    :name(subject) => [subject]
    :several_subjects(named) => named
    else => []
  }
}

expect parse("Which reminds me, Chairman, of a goose.") == :name(:geese)
expect parse("Aunt Maud's will") == :name(:aunt_maud)
expect parse("the fête") == :name(:fete)
expect parse("band stand") == :name(:bandstand)
expect parse("geese, tubas") == :several_subjects([:geese, :tubas])

test "several subjects come in the order typed, once each, whatever else is in the line" {
  line = each(
    "canal, fog, rain",
    "canal,fog,rain",
    "The canal, then fog and rain, Chairman.",
    "cannal, fog, canal, rain",
    "canal, mist, fog, weather",
    "canal, xyzzy, fog, pass, rain",
  )
  expect parse(line) == :several_subjects([:canal, :fog, :rain])
}

expect parse("canal, cannal, the canal") == :name(:canal)
expect parse("brass band, band stand") == :several_subjects([:brass_band, :bandstand])

expect parse("Anyway...") == :anyway
expect parse("close") == :anyway and parse("back") == :anyway and parse("back to") == :anyway
expect parse("Close\tthe pidgeons.") == :close(:pigeons)
expect parse("back to the band stand") == :back_to(:bandstand)
expect parse("I don't know") == :pass
expect parse("  sit   down ") == :sit_down
expect parse("?") == :help
expect parse("Friends?") == :friends and parse("friends, Romans") == :name(:romans)
expect parse(" ") == :silence

test "only its first words make a closing line" {
  words = each("closer to", "closet", "anyways", "back in", "back tomorrow", "so anyway", "I close")
  expect parse("{words} rain") == :name(:rain) and parse("{words} that") == :unknown
}

test "a closing line that names several subjects is like any other that does" {
  expect parse("{each("close", "anyway", "back to")} fog, and then rain")
    == :several_subjects([:fog, :rain])
}

test "a line that begins with close is never taken for a digression" (rest: Text) {
  subject = each("", "fog")
  expect parse("close {rest} {subject}") is :close(_) | :anyway | :several_subjects(_)
}

test "any line can be parsed" (line: Text) { expect (parse(line) == :silence) == line.is_blank() }

expect parse("1canal2fog") == :several_subjects([:canal, :fog])
expect parse("1. close fog") == :close(:fog) and parse("2. pass") == :pass

// The limits that README.md gives.
expect parse("canal, fgo, rain") == :several_subjects([:canal, :rain])
expect parse("cana;, fog, rain") == :several_subjects([:fog, :rain])
expect parse("not rain, canal") == :several_subjects([:rain, :canal])
expect parse("clsoe fog") == :name(:fog)
expect parse("band stnad") == :name(:brass_band)
expect parse("redlion") == :unknown
