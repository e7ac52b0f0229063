// Which subject a word names. A keyword may be split in two, or have one slip in it.
import ./lookalikes
import ./subjects { Subject }
import ./words { Word }

// Shorter words are too often one letter away from a keyword by chance.
const shortest_slip = 5

pub fn read_word_by_word(words: [Word]) -> List<Subject> {
  rejoin_keywords(words).filter_map(word => subject_called(word))
}

// Returns the words, with a keyword that was typed as two, such as "band stand", put back together.
fn rejoin_keywords(words: [Word]) -> List<Text> {
  var joined = List<Text>()
  for word in words {
    if word.can_join
        and joined.last() is some(first_half)
        and subject_spelled("{first_half}{word.text}") is not none {
      joined[joined.size - 1].add(word.text)
    } else {
      joined.push(word.text)
    }
  }

  joined
}

fn subject_spelled(word: Str) -> Subject? {
  singular = word.trim_suffix("s")
  exact = subjects_where(keyword => keyword == word or keyword == singular)
  if exact is [subject] { subject } else { none }
}

fn subject_called(word: Str) -> Subject? {
  if subject_spelled(word) is some(subject) { return subject }
  if word.char_count() < shortest_slip or lookalikes.has(word) { return none }

  typed = word.char_list()
  near = subjects_where(keyword => is_slip(typed, keyword) or is_slip(typed, "{keyword}s"))
  if near is [subject] { subject } else { none }
}

fn subjects_where(matches: fn(Str) -> Bool) -> List<Subject> {
  Subject.all.filter(subject => subject.keywords.words().any(keyword => matches(keyword)))
}

// Is one letter added, dropped, changed or swapped with the next? The first letter has to be right,
// or "coffee" would mean toffee and "trains" would mean drains.
fn is_slip(typed: [Char], keyword: Str) -> Bool {
  if typed[0] != Char(keyword[0]) { return false }

  meant = keyword.char_list()
  var same = 1
  while same < typed.size and same < meant.size and typed[same] == meant[same] { same += 1 }

  a = typed[same..]
  b = meant[same..]
  if a.is_empty() or b.is_empty() { return a.size + b.size == 1 }
  if a[1..] == b or a == b[1..] or a[1..] == b[1..] { return true }

  a.size >= 2 and b.size >= 2 and a[0] == b[1] and a[1] == b[0] and a[2..] == b[2..]
}
