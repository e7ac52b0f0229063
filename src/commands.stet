// Works out what the player meant by a line.
import ./keywords { read_word_by_word }
import ./meeting { Move }
import ./subjects { Subject }
import ./titles { first_title }
import ./words { Word, words_in }

pub type Command =
  | move(Move)
  | help
  | minutes
  | friends
  | silence
  | several_subjects(List<Subject>)  // each once, in the order that they first come
  | unknown

pub fn parse(line: Str) -> Command {
  if line.is_blank() { return :silence }
  if line.trim() == "?" { return :help }

  words = words_in(line)

  // A player may number their lines, as in "2. pass", so numbers are left out when looking for a
  // command. They're kept when looking for subjects, since a title may have one.
  unnumbered = words.filter(word => not word.is_number).map(word => word.text)
  if set_phrase(unnumbered.join(" ")) is some(command) { return command }

  named = subjects_named(words)
  if named.size > 1 { return :several_subjects(named) }

  subject = named.first()
  match unnumbered {
    ["close", ..] => :move(subject.map(it => Move.close(it)) else :anyway)
    ["anyway", ..] | ["back", "to", ..] => :move(subject.map(it => Move.back_to(it)) else :anyway)
    else => subject.map(it => Command.move(:name(it))) else :unknown
  }
}

table set_phrase(words: Str) -> Command? {
  "but i digress" or "back"               => :move(:anyway)
  "pass" or "i forget" or "i dont know" or "no idea" => :move(:pass)
  "sit" or "sit down" or "quit" or "exit" => :move(:sit_down)
  "help"                                  => :help
  "minutes"                               => :minutes
  "friends"                               => :friends
  else                                    => none
}

// Returns each subject once, in the order that they first come. A whole title is read as one name,
// and what's before it and after it is read word by word.
fn subjects_named(words: [Word]) -> List<Subject> {
  var named = Set<Subject>(), rest = words
  while first_title(rest) is some((at, title)) {
    named.extend(read_word_by_word(rest[..at]))
    named.add(title.subject)
    rest = rest[at + title.words.size..]
  }

  named.extend(read_word_by_word(rest))
  named.keys()
}
