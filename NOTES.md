# Notes

## Rules that must always hold
1. I can only digress through a real link from the subject that I'm on.
2. Nothing that the meeting has already heard earns me any time.
3. The Chair's rulings always match the digressions that are really open, and their order. A right
   answer is never ruled wrong, nor a wrong one right.
4. The bandstand is saved when the clock reaches midnight, and never before.
5. Nobody heckles me for something that I didn't do.
6. The minutes record all that happened, in order and at the right time, and nothing else. That
   includes each refused attempt to close a digression.
7. Trying to close a digression outside a challenge closes the latest one or nothing, and never draws
   a warning.
8. A line that begins with `close` never opens a digression.
9. A division counts just the waverers whose pet I've finished and whose sore subject I've never
   opened. It's never held early, twice or during a challenge, nor skipped when it's due.
10. A sore subject is opened only when I name it.
11. Every rematch can be won by a player who remembers perfectly and steers well.
12. One line never draws more than one warning.
13. A line that names several subjects never opens a digression.
14. An arrow key never changes what a line means, or how it's minuted.
15. A whole title does just what its subject's name would.
16. Cllr Okafor's note never names a waverer who has taken a side.

## Other rules that a player would notice
- The Chair first challenges after 3 or 4 digressions have been opened or closed, and waits one more
  each time: 4 or 5, then 5 or 6, chosen afresh. Answers to a challenge don't count, and he lets a
  two-link move finish. If none is open by then, he waits until one is.
- The prompt shows when he's one digression away, so a two-link move may bring him in unannounced.
  That's the price of the short cut.
- In a challenge, a digression is closed by naming it. So the first answer is the current subject, and
  the bandstand is never a right one.
- Not scrolling back is on the player's honour. The game just doesn't list the open digressions while
  the meeting lasts.
- Among "three subjects in a row", a refused subject counts, and a two-link move counts once. An
  answer to a challenge doesn't count, and nor does an attempt to close. Only earning time, or the
  warning itself, starts the count again.
- A closing line is one whose first words are `anyway`, `close` or `back to`, whatever the case or
  punctuation. Outside a challenge:
  - It acts just as `anyway` does if it names no subject, the latest digression, or the subject that
    closing that one returns to. With nothing open, so does one that names the bandstand.
  - If it names any other open digression, or the bandstand from further in, the Chair refuses it,
    without listing what's open.
  - If it names a subject that isn't open, he refuses a `close`. After `anyway` or `back to`, it's an
    attempt to digress there like any other, and not an attempt to close.
  - Both refusals are minuted as attempts to close, and change nothing else.
- In a challenge, a closing line is an answer if it names a subject, and a list if it names several.
  If it names none, the Chair asks for the name, at no cost.
- In a challenge, a line that names several subjects is a list of answers, in the order typed:
  - A subject that's named twice counts once, where it first comes. Other words are skipped, and that
    includes `pass`. They aren't minuted.
  - Each answer is a move of its own, just as if it had its own line. So in a rematch, a waverer speaks
    up straight after the answer that wins them.
  - The Chair stops me at the first wrong answer. If there were names after it, I'm told after the
    warning that they weren't heard, even if it's the third. They aren't minuted.
  - Midnight stops a list too. The names after it aren't minuted, and nothing is said about them.
  - A list that's longer than what's open is turned away whole, and I'm told only how many are open.
- A subject that's still open can't be opened again, and nor can the bandstand.
- A subject is a repeat whichever link leads to it. It can still be used as a way to somewhere new.
- An abandoned anecdote's ending earns time once, since nobody has heard it. Its opening is a repeat.
- A move may go through one subject in between, and no more. That's a new subject if there is one, and
  never an open one or a sore subject.
- A line that names no known subject, and isn't a closing line or a command, is minuted, but costs
  nothing, even in a challenge. A tab in it is minuted as a space, and any other control code as
  U+FFFD.
- An arrow key is Escape, then `[` or `O`, then one of `A` to `D`. It's taken out of the line before
  anything else, so one alone is a blank line. With Shift or Ctrl it's another code, and stays in.
- One slip is forgiven in a word of five letters or more, if its first letter is right and it couldn't
  be a slip for another subject too. It's counted from any of the subject's names, with a final s or
  without, so "drainsd" and "canalsd" are both forgiven. An ordinary word in src/lookalikes.stet, such
  as "point", "ducks" or "tease", is never taken for a slip.
- A slip is guessed at, and the guess is the move. The player isn't asked.
- Two words are joined into one name only if all that's between them is white space or a single
  hyphen, as in "band stand", "d rain" or "by-pass". So "d) rain" and "d - rain" are rain. Unicode's
  hyphens count, but its dashes don't. An apostrophe between two letters doesn't split a word.
- An anecdote's title is what follows "I was telling you about". Typed whole, in any case or
  punctuation, it names its own subject and no other, at its place in any line, even if I haven't heard
  it yet. Its first "the" or "a" is part of it, and so is the 9 in "a long wait for the number 9". Part
  of a title, or one with a slip, is read word by word.
- A blank line, `help` and `minutes` aren't moves, and aren't minuted. Nor is a line that names several
  subjects outside a challenge, or more than are open in one, even if it's a closing line. The Clerk
  won't read the minutes early, since they would give away the answers.
- Midnight wins at once, even in a challenge, with digressions open or halfway through a two-link move.
- A listener may react to the move that decides the meeting: with a heckle after the third warning, or
  a heckle or a speech after midnight. A waverer may change sides after midnight too. The result
  stands, though a speech puts off the adjournment.
- Cllr Okafor's note about a listener may name the same one twice running.
- The end of the input counts as sitting down. The exit code is 0 whether you win or lose.

### In a rematch
- The meeting's number deals eight different subjects. A pet is exactly three links from the bandstand
  and isn't a listener's weakness. A sore subject is one or two links from it. Every pet can be reached
  in four links at most, without passing any of the sore subjects.
- A waverer changes sides at the end of the move, after any heckle and before any challenge or
  division. So a pet that's finished by the move that brings a division counts in it.
- A sore subject stays sore once its waverer is against me. It's still marked, and two-link moves and
  hints still go round it. Either may start from a sore subject, or end at one that I named.
- A division is held at the end of the move that reaches or passes its time. If a challenge is on, or
  that move brings one, it waits for the last answer, and the prompt goes on showing its set time.
- Divisions that are due together are held in order, until one is lost. None is held after midnight,
  the third warning or sitting down.
- Surviving a division takes no time, and changes nothing about my digressions, my warnings, the
  Chair's patience or three subjects in a row.
- The prompt marks only subjects that it offers, and a pet only while its waverer is undecided.
- Cllr Okafor's first note after a challenge names a different waverer from the note before it,
  whenever another is undecided. If only one is undecided, it names that one. Between challenges, the
  note can change only when a waverer takes a side.
- `friends`, alone on a line, isn't a move and isn't minuted. It never shows what's open. Outside a
  rematch, it's an unknown line.
