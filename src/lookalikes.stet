// Ordinary words that are one letter or an apostrophe away from a subject's keyword. A player who
// types one most likely means it, so it isn't taken for that subject.

// They're in the order of the subjects that they resemble. As with a keyword, a final s may be
// added, so "duck" also covers "ducks".
const listed = """
  maid maul beef beep beer beet holey homey honed hones
  bandy bane bang bank bard bend bind bland bond brag brand brash brat bray
  bases bushes busies busk bust cabal carnal
  card care carp cart char czar packing paring parsing parting perking
  chock clack click cloak cluck crock desk dock duck tenth drawn sever sewed skewer sower
  fate fetus flog frog mast midst mint mitt moist must gorse halt hart hate heat james jamb
  kneel lander larder boom boon boor boot brook morrow
  moan mood moor moot moron math month mote mouth myth
  pain panting pint plaint point pointing print printing pinto queer
  raid rail rein ruin loin loon robe role romeo romp rope rose rowan stance
  seed shied shred sled snub stub teal team tear tease teat tube tuna
  weeding wedging welding wending wadding
  """

const words: Set<Text> = Set.of(listed.words().list().map(word => "{word}"))

pub fn has(word: Str) -> Bool { words.has(word) or words.has(word.trim_suffix("s")) }

// A word is read without its apostrophe, so "she'd" would be a shed. The line is in lower case.
pub fn expand_contractions(line: Str) -> Text { line.replace("she'd", "she would") }
