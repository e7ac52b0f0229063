// Works out what the player meant by a line.
import ./lookalikes
import ./subjects { Subject }
import ./titles { first_title }
import ./words { Word, words_in }

pub type Command =
  | name(Subject)
  | anyway
  | close(Subject)
  | back_to(Subject)  // a subject in a line that begins with "anyway" or "back to"
  | pass
  | sit_down
  | help
  | minutes
  | friends
  | silence
  | several_subjects(List<Subject>)  // each once, in the order that they first come
  | unknown

// Shorter words are too often one letter away from a keyword by chance.
const shortest_slip = 5

pub fn parse(line: Str) -> Command {
  if line.is_blank() { return :silence }
  if line.trim() == "?" { return :help }

  words = words_in(line)
  plain = words.filter(word => not word.is_number).map(word => word.text)
  if set_phrase(plain.join(" ")) is some(command) { return command }

  named = subjects_named(words)
  if named.size > 1 { return :several_subjects(named) }

  subject = named.first()
  match plain {
    ["close", ..] => subject.map(it => Command.close(it)) else :anyway
    ["anyway", ..] | ["back", "to", ..] => subject.map(it => Command.back_to(it)) else :anyway
    else => subject.map(it => Command.name(it)) else :unknown
  }
}

table set_phrase(words: Str) -> Command? {
  "but i digress" or "back"               => :anyway
  "pass" or "i forget" or "i dont know" or "no idea" => :pass
  "sit" or "sit down" or "quit" or "exit" => :sit_down
  "help"                                  => :help
  "minutes"                               => :minutes
  "friends"                               => :friends
  else                                    => none
}

// Returns each subject once, in the order that they first come. A whole title is read as one name,
// and what's before it and after it is read word by word.
fn subjects_named(words: [Word]) -> List<Subject> {
  var named = Set<Subject>(), rest = words
  while first_title(rest) is some((at, title)) {
    named.extend(read_word_by_word(rest[..at]))
    named.add(title.subject)
    rest = rest[at + title.words.size..]
  }

  named.extend(read_word_by_word(rest))
  named.keys()
}

fn read_word_by_word(words: [Word]) -> List<Subject> {
  rejoin_keywords(words).filter_map(word => subject_called(word))
}

// Returns the words, with a keyword that was typed as two, such as "band stand", put back together.
fn rejoin_keywords(words: [Word]) -> List<Text> {
  var joined = List<Text>()
  for word in words {
    if word.can_join
        and joined.last() is some(first_half)
        and subject_spelled("{first_half}{word.text}") is not none {
      joined[joined.size - 1].add(word.text)
    } else {
      joined.push(word.text)
    }
  }

  joined
}

fn subject_spelled(word: Str) -> Subject? {
  singular = word.trim_suffix("s")
  exact = subjects_where(keyword => keyword == word or keyword == singular)
  if exact is [subject] { subject } else { none }
}

fn subject_called(word: Str) -> Subject? {
  if subject_spelled(word) is some(subject) { return subject }
  if word.char_count() < shortest_slip or lookalikes.has(word) { return none }

  typed = word.char_list()
  near = subjects_where(keyword => is_slip(typed, keyword) or is_slip(typed, "{keyword}s"))
  if near is [subject] { subject } else { none }
}

fn subjects_where(matches: fn(Str) -> Bool) -> List<Subject> {
  Subject.all.filter(subject => subject.keywords.words().any(keyword => matches(keyword)))
}

// Is one letter added, dropped, changed or swapped with the next? The first letter has to be right,
// or "coffee" would mean toffee and "trains" would mean drains.
fn is_slip(typed: [Char], keyword: Str) -> Bool {
  if typed[0] != Char(keyword[0]) { return false }

  meant = keyword.char_list()
  var same = 1
  while same < typed.size and same < meant.size and typed[same] == meant[same] { same += 1 }

  a = typed[same..]
  b = meant[same..]
  if a.is_empty() or b.is_empty() { return a.size + b.size == 1 }
  if a[1..] == b or a == b[1..] or a[1..] == b[1..] { return true }

  a.size >= 2 and b.size >= 2 and a[0] == b[1] and a[1] == b[0] and a[2..] == b[2..]
}
