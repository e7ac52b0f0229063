# Notes

## Open questions about the spec
- **Is one link enough, or may the program chain several?** The brief says that the program "finds a
  link". We let it go through one subject in between. That subject is opened as a digression too, so
  every digression still follows one real link.
- **What does "closing" a digression take?** We have the player name it, so the first answer to a
  challenge is the current subject, and the bandstand is never an answer.
- **Is the end of an abandoned anecdote "repeated material"?** We say that it isn't, since nobody has
  heard it. Its opening earns nothing the second time, and its ending earns time once.
- **"From memory" is on the player's honour.** A program that prints whole lines can't hide the
  scrollback. It just doesn't list the open digressions while the meeting lasts.

## Rules that must always hold
1. I can only digress through a real link from the subject that I'm on.
2. Nothing that the meeting has already heard earns me any time.
3. The Chair's rulings always match the digressions that are really open, and their order. A right
   answer is never ruled wrong, nor a wrong one right.
4. The bandstand is saved when the clock reaches midnight, and never before.
5. Nobody heckles me for something that I didn't do.
6. The minutes record all that happened, in order and at the right time, and nothing else.
