// Works out what the player meant by a line.
import ./keywords { read_word_by_word }
import ./subjects { Subject }
import ./titles { first_title }
import ./words { Word, words_in }

pub type Command =
  | name(Subject)
  | anyway
  | close(Subject)
  | back_to(Subject)  // a subject in a line that begins with "anyway" or "back to"
  | pass
  | sit_down
  | help
  | minutes
  | friends
  | silence
  | several_subjects(List<Subject>)  // each once, in the order that they first come
  | unknown

pub fn parse(line: Str) -> Command {
  if line.is_blank() { return :silence }
  if line.trim() == "?" { return :help }

  words = words_in(line)
  plain = words.filter(word => not word.is_number).map(word => word.text)
  if set_phrase(plain.join(" ")) is some(command) { return command }

  named = subjects_named(words)
  if named.size > 1 { return :several_subjects(named) }

  subject = named.first()
  match plain {
    ["close", ..] => subject.map(it => Command.close(it)) else :anyway
    ["anyway", ..] | ["back", "to", ..] => subject.map(it => Command.back_to(it)) else :anyway
    else => subject.map(it => Command.name(it)) else :unknown
  }
}

table set_phrase(words: Str) -> Command? {
  "but i digress" or "back"               => :anyway
  "pass" or "i forget" or "i dont know" or "no idea" => :pass
  "sit" or "sit down" or "quit" or "exit" => :sit_down
  "help"                                  => :help
  "minutes"                               => :minutes
  "friends"                               => :friends
  else                                    => none
}

// Returns each subject once, in the order that they first come. A whole title is read as one name,
// and what's before it and after it is read word by word.
fn subjects_named(words: [Word]) -> List<Subject> {
  var named = Set<Subject>(), rest = words
  while first_title(rest) is some((at, title)) {
    named.extend(read_word_by_word(rest[..at]))
    named.add(title.subject)
    rest = rest[at + title.words.size..]
  }

  named.extend(read_word_by_word(rest))
  named.keys()
}
