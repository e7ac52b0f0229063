// One anecdote for each subject but the bandstand. They're read from anecdotes.txt at build time,
// so a mistake in that file stops the build.
import ./subjects { Subject }

pub data Anecdote {
  title: Text,     // what the speaker and the clerk call it, and the player may type
  opening: Text,   // told when the digression is opened, and stops just short of the point
  question: Text,  // what a listener shouts if it's never finished
  ending: Text,    // told when the digression is closed
}

const source: [u8] = embed "anecdotes.txt"
const by_subject: Map<Subject, Anecdote> = parse(source.utf8() else panic("the text isn't UTF-8"))

// Blank lines separate the anecdotes, and an indented line continues the one above.
fn parse(text: Str) -> Map<Subject, Anecdote> {
  var anecdotes = Map<Subject, Anecdote>()
  unwrapped = text.replace("\n  ", " ")
  for block in unwrapped.split_text("\n\n") {
    subject = Subject.from_name(field(block, "subject")) else panic("no such subject: {block}")
    anecdotes[subject] = Anecdote {
      title: field(block, "title"),
      opening: field(block, "opening"),
      question: field(block, "question"),
      ending: field(block, "ending"),
    }
  }

  anecdotes
}

fn field(block: Str, name: Str) -> Text {
  for line in block.lines() {
    if line.strip_prefix("{name}: ") is some(value) { return value }
  }

  panic("no {name} in: {block}")
}

pub fn about(subject: Subject) -> Anecdote {
  by_subject.get(subject) else panic("the bandstand is never a digression")
}
