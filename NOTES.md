# Notes

## Open questions about the spec
- **Is one link enough, or may the program chain several?** The brief says that the program "finds a
  link". We let it go through one subject in between. That subject is opened as a digression too, so
  every digression still follows one real link.
- **What does "closing" a digression take?** We have the player name it, so the first answer to a
  challenge is the current subject, and the bandstand is never an answer.
- **Is the end of an abandoned anecdote "repeated material"?** We say that it isn't, since nobody has
  heard it. Its opening earns nothing the second time, and its ending earns time once.
- **"From memory" is on the player's honour.** A program that prints whole lines can't hide the
  scrollback. It just doesn't list the open digressions while the meeting lasts.
- **Should a slip be guessed at, or asked about?** We guess, and the guess counts as the move. With no
  dictionary, only a list of ordinary words that look like slips, a rare word such as "costard" still
  names a subject. Asking "Did you mean custard?" would be safe, but would take another line.
- **Should `close rain` or `anyway, rain` close a digression outside a challenge?** Today it only
  names rain, so the Chair refuses it, and it counts towards a warning. In a challenge it's an answer.
- **Should the prompt warn of every challenge?** Today it doesn't if a two-link move brings him in,
  which is nearly half the time for a player who favours those. It could warn a digression sooner.
- **May a listener speak once the meeting is decided?** Today one may heckle after the third warning,
  or add 7 minutes after midnight. The result is the same, but the adjournment is minuted later.

## Rules that must always hold
1. I can only digress through a real link from the subject that I'm on.
2. Nothing that the meeting has already heard earns me any time.
3. The Chair's rulings always match the digressions that are really open, and their order. A right
   answer is never ruled wrong, nor a wrong one right.
4. The bandstand is saved when the clock reaches midnight, and never before.
5. Nobody heckles me for something that I didn't do.
6. The minutes record all that happened, in order and at the right time, and nothing else.

## Other rules that a player would notice
- The Chair first challenges after 3 or 4 digressions have been opened or closed, and waits one more
  each time: 4 or 5, then 5 or 6, chosen afresh. Answers to a challenge don't count, and he lets a
  two-link move finish. If none is open by then, he waits until one is.
- The prompt shows when he's one digression away, so a two-link move can bring him in unannounced.
- Among "three subjects in a row", a refused subject counts, a two-link move counts once, and an answer
  to a challenge doesn't count. Only earning time, or the warning itself, starts the count again.
- A subject that's still open can't be opened again, and nor can the bandstand.
- A subject is a repeat whichever link leads to it. It can still be used as a way to somewhere new.
- A two-link route goes through a new subject if there is one, and never through an open one.
- A line that names no known subject is minuted, but costs nothing, even in a challenge. One slip is
  forgiven in a word of five letters or more, if its first letter is right and it couldn't be a slip
  for another subject too. An ordinary word in src/lookalikes.stet, such as "point" or "ducks", is
  never taken for a slip.
- A subject's name may be typed as two words or with a hyphen, as in "band stand" or "by-pass".
- A blank line, `help`, `minutes` and a line that names several subjects aren't moves, and aren't
  minuted. The Clerk won't read the minutes early, since they would give away the answers.
- Midnight wins at once, even in a challenge, with digressions open or halfway through a two-link move.
  A listener may still react to the last move, as one may after the third warning.
- The end of the input counts as sitting down. The exit code is 0 whether you win or lose.
