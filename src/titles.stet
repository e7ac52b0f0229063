// Finds an anecdote's title in a line. It's what the speaker says after "I was telling you about".
import ./anecdotes
import ./subjects { Subject }
import ./words { Word, words_in }

pub data Title { subject: Subject, words: List<Word> }

const titles: List<Title> = Subject.all
  .filter(subject => subject != :bandstand)
  .map(subject => Title { subject, words: words_in(anecdotes.about(subject).title) })

// Returns the first title that's whole, and the index of its first word.
pub fn first_title(words: [Word]) -> (Int, Title)? {
  for at in 0..words.size {
    for title in titles {
      if title.begins(words[at..]) { return (at, title) }
    }
  }

  none
}

fn Title.begins(self, words: [Word]) -> Bool {
  for at, word in @words {
    if at == words.size or words[at].text != word.text { return false }
  }

  true
}
