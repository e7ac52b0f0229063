// Turns what was typed into words, before anything asks what they mean.
import unicode
import ./lookalikes

// A terminal that reads whole lines leaves an arrow key's three bytes in the line. They're taken
// off the end as they come, so that what's on either side is read as if it had never been apart.
pub fn without_arrow_keys(typed: [u8]) -> List<u8> {
  var kept = List<u8>()
  for byte in typed {
    kept.push(byte)
    if kept.last_items(3) is [0x1b, '[' | 'O', 'A'..='D'] { kept.truncate(kept.size - 3) }
  }

  kept
}

// A run of letters, or of digits. Numbers are kept because a title may have one.
pub data Word {
  is_number: Bool,
  text: Text,      // in lower case, with no accents or apostrophes
  can_join: Bool,  // could it be the rest of a name that the word before it began?
}

pub fn words_in(line: Str) -> List<Word> {
  var words = List<Word>(), gap = ""
  lower = unicode.lower(line).replace("’", "'")
  decomposed = unicode.nfd(lookalikes.expand_contractions(lower))
  for letter in decomposed.chars {
    is_number = letter.is_digit()
    if is_number or unicode.is_letter(letter) {
      // An apostrophe doesn't split the word that it's in.
      if words.last()?.is_number != is_number or not gap.bytes.all(byte => byte == '\'') {
        words.push(Word { is_number, text: "", can_join: gap.is_blank() or is_hyphen(gap) })
      }

      words[words.size - 1].text.push_char(letter)
      gap.clear()
    } else if not is_accent(letter) {
      gap.push_char(letter)
    }
  }

  words
}

fn is_accent(letter: Char) -> Bool { letter is '\u{300}'..='\u{36f}' }

// Pasted text may have Unicode's own hyphen, its non-breaking one or its soft one.
fn is_hyphen(gap: Str) -> Bool { gap is "-" | "\u{2010}" | "\u{2011}" | "\u{ad}" }
