# Notes

## Rules that must always hold
1. I can only digress through a real link from the subject that I'm on.
2. Nothing that the meeting has already heard earns me any time.
3. The Chair's rulings always match the digressions that are really open, and their order. A right
   answer is never ruled wrong, nor a wrong one right.
4. The bandstand is saved when the clock reaches midnight, and never before.
5. Nobody heckles me for something that I didn't do.
6. The minutes record all that happened, in order and at the right time, and nothing else. That
   includes each refused attempt to close a digression.
7. Trying to close a digression outside a challenge closes the latest one or nothing, and never draws
   a warning.
8. A line that begins with `close`, or names several subjects, never opens a digression.
9. A division counts just the waverers whose pet I've finished and whose sore subject I've never
   opened. It's never held early, twice or during a challenge, nor skipped when it's due.
10. A sore subject is opened only when I name it.
11. Every rematch can be won by a player who remembers perfectly and steers well.
12. One line never draws more than one warning.
13. An arrow key never changes what a line means, or how it's minuted.
14. A whole title does just what its subject's name would.
15. Cllr Okafor's note never names a waverer who has taken a side.

## Other rules that a player would notice

### Digressing
- A subject that's still open can't be opened again, and nor can the bandstand.
- A subject is a repeat whichever link leads to it. It can still be used as a way to somewhere new.
  The heckle gives the time of its first hearing, and a listener makes no second speech on it.
- An abandoned anecdote's ending earns time once, since nobody has heard it. Its opening is a repeat.
- A two-link move goes through a new subject if it can.
- Among "three subjects in a row", a refused subject counts, and a two-link move counts once. An
  answer to a challenge doesn't count, and nor does an attempt to close. Only earning time, or the
  warning itself, starts the count again.
- A closing line that names no subject acts as `anyway` does. With nothing open, so does one that
  names the bandstand.

### Challenges
- The Chair first challenges after 3 or 4 digressions have been opened or closed, and waits one more
  each time: 4 or 5, then 5 or 6, chosen afresh. Answers to a challenge don't count, and he lets a
  two-link move finish. If none is open by then, he waits until one is. The prompt shows when he's
  one digression away.
- The bandstand is never a right answer.
- A closing line that names several subjects is a list like any other. In a list, `pass` is skipped.
- If a list has names after a wrong answer, I'm told after the warning that they weren't heard, even
  if it's the third. If midnight stops it, nothing is said about the rest. Neither unheard names nor
  skipped words are minuted.
- Not scrolling back is on my honour, but the game gives no answers away. While the meeting lasts,
  nothing lists the open digressions, and the Clerk won't read the minutes. After a list that's too
  long, I'm told only how many are open.

### Lines that cost nothing
- An unknown line, a refused attempt to close, a `pass` outside a challenge and an `anyway` in one
  are minuted, and change nothing else. For that `anyway`, the Chair asks for the name.
- In an unknown line, a tab is minuted as a space, and any other control code as U+FFFD.
- A blank line, `help`, `minutes` and a list that's turned away aren't moves, and aren't minuted. Nor
  is `friends`, alone on a line in a rematch. Outside a rematch, it's an unknown line.

### Reading a line
- Case and punctuation make no difference to a closing line or a title.
- One slip is forgiven in a word of five letters or more, if its first letter is right and it couldn't
  be a slip for another subject too. It's counted from any of the subject's names, with a final s or
  without, so "drainsd" and "canalsd" are both forgiven. An ordinary word in src/lookalikes.stet, such
  as "point", "ducks" or "tease", is never taken for a slip.
- Unicode's hyphens join a split name, but its dashes don't. An apostrophe between two letters
  doesn't split a word.
- A title works at its place in any line, even if I haven't heard it yet. Its first "the" or "a" is
  part of it, and so is the 9 in "a long wait for the number 9".
- An arrow key is Escape, then `[` or `O`, then one of `A` to `D`, and one alone is a blank line. With
  Shift or Ctrl it's another code, and stays in.

### Cllr Okafor's note
- The note about a listener may name the same one twice running.
- Between challenges, the note about a waverer can change only when a waverer takes a side.

### The end
- Midnight wins at once, even in a challenge or with digressions open.
- A listener may react to the move that decides the meeting: with a heckle after the third warning, or
  a heckle or a speech after midnight. A waverer may change sides after midnight too. The result
  stands, though a speech puts off the adjournment.
- The end of the input counts as sitting down. The exit code is 0 whether I win or lose.

### In a rematch
- The meeting's number deals eight different subjects, and no pet is a listener's weakness. Every pet
  can be reached in four links at most, without passing any of the sore subjects.
- A waverer changes sides at the end of the move, after any heckle and before any challenge or
  division, and it takes no time. So they speak up in the middle of a list, and a pet that's finished
  by the move that brings a division counts in it.
- A sore subject stays sore once its waverer is against me. It's still marked, and two-link moves and
  hints still go round it. Either may start from a sore subject, or end at one that I named.
- While a division waits for a challenge to end, the prompt goes on showing its set time.
- Divisions that are due together are held in order, until one is lost.
- Surviving a division takes no time, and changes nothing about my digressions, my warnings, the
  Chair's patience or three subjects in a row.
