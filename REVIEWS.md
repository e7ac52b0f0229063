# Reviews

## 2027-01-07, of commit 1aa470a

Two small bugs were found.

### What was tried
- 1,500 meetings and 3,000 rematches on the built program, against a separate model of the clock,
  rulings, warnings, two-link moves, hints, friends, divisions and minuted moves. They had lists that
  were short, too long, wrong partway or cut by midnight, and two divisions due at once. Only bug 2
  showed.
- Lists with numbers, letters, dashes, quotes, slips, repeats, split names, Unicode spaces, control
  codes, invalid UTF-8 and CR LF. Arrow keys and Ctrl-D on a terminal. The largest and smallest seeds.
- A 5 MB word and a 4 MB list, which take about a second at most. Very many lines slow a rematch down:
  10,000 unknown ones take 1 s, and 50,000 take 54 s. No player would type those, so it isn't counted.

### Bugs, worst first
1. **A right list that's lettered a) to d) is ruled wrong if its fourth answer is rain.**

       printf '%s\n' rain fog geese 'a) geese b) canal c) fog d) rain' | tmp/main --seed 2

   - Right: four correct answers, 9:26 pm and no warning. README.md says that an unknown word in a
     list is skipped, and rule 3 of NOTES.md that a right answer is never ruled wrong. A name may be
     typed as two words, but nobody means drains by `d) rain`.
   - Seen: the fourth answer is taken as drains. Rain is abandoned, with warning 1, and the minutes
     say "Cllr Ambler offered drains".

2. **Cllr Okafor's note can stay on the same waverer after a challenge.**

       printf '%s\n' fete vicar weddings 'weddings, vicar, fete' \
         fete vicar bees trousers 'trousers, bees, vicar, fete' | tmp/main --rematch --seed 51

   - Right: the note names Prewitt at 9:18 pm, so at 9:33 pm it should name Sprigg, who is undecided
     too. NOTES.md says that it "moves on to another undecided waverer after each challenge".
   - Seen: both notes say "Get onto hedgehogs, and finish the story. Cllr Prewitt is wavering." A note
     stayed put like this in 635 of the 3,000 rematches. Its advice was still true.

### For the owner to decide
These follow the written rules, but can hurt a player who remembers perfectly. All are
with `--seed 2`, after `rain`, `fog` and `canal` unless it says otherwise.
- **Should a slip in a list cost more than on its own line?** A slip in a short name isn't guessed at.
  Alone, it's an unknown line and is free. But `canal, fgo, rain` abandons fog, with a warning.
- **Should arrow keys be ignored?** Lists make lines long enough to want editing, but an arrow key's
  code joins the next word. `canal, `, Left, Right, `fog, rain` skips fog and draws a warning.
  `canal, fog, `, Left, `rain` offers drains.
- **Should words about one answer count as another?** After `rain`, `cricket` and `knees`, the game's
  own title for the anecdote, `the knee that foretells the weather`, closes knees and then offers rain,
  which draws a warning. Likewise, `not rain, canal` offers rain.
- **Should a slip be forgiven in a name that's typed as two words?** `band stand` and `bandstnad` are
  the bandstand, but `band stnad` is the brass band, and opens it as a meeting's first line.

## 2027-01-08, of commit 22fae6c

One more small bug was found. The code hasn't changed since the review above, so its two are still
open. This review looked where that one didn't.

### What was tried
- Every slip of one letter, a to z, in each one-word name as the prompt prints it (11,780 words).
  Only bug 3 showed. Also 18,000 words of technical English, and every anecdote's title.
- Slow games of up to 360 lines that wear out the Chair's patience, as far as 28 deep. The minutes
  still fit in 79 columns.
- The deals of rematches 0 to 9999 and of 1,000 large or negative numbers, against a separate search
  of the web. Every pet and weakness can be reached without opening a sore subject.
- Replaying 200 games by the number in their minutes, which printed the same each time.
- Closing lines with slips or extra words, and control codes and direction marks in the minutes.
- Bad options, a closed input, a folder as input, a full output, and the program piped into itself.
  A two-minute pause, and on a terminal, stopping and resuming, a resize signal and non-blocking input.

### Bugs
3. **A stray letter after a plural name isn't forgiven, and in a list it costs a warning.**

       printf '%s\n' rain drains canal 'canal, drainsd, rain' | tmp/main --seed 2

   - Right: three correct answers, 9:18 pm and no warning, as `canald, drainds, raind` gets. NOTES.md
     forgives one slip in a word of five letters or more, and `drainsd` is the name that the prompt
     offers with one letter added. It's near no other subject, and isn't an ordinary word.
   - Seen: the word is skipped, and rain is taken as the second answer. Drains is abandoned, with
     warning 1. On a line of its own, `pigeonsd` gets "You know nothing about that".
   - It's so for any added letter but s, after 22 of the 48 names: every one-word name that ends in s,
     except buses and bypass.

### For the owner to decide
These break no written rule, but can hurt a player who remembers perfectly. All are with `--seed 2`,
after `rain`, `fog` and `canal` unless it says otherwise.
- **Should `back to` mean the same in a challenge?** `help` says to close a digression by "back to and
  the subject before it", and doesn't say that a challenge differs. There, `back to fog` offers fog,
  so the canal is abandoned with a warning.
- **Should a slip that isn't a letter be forgiven?** `cana;, fog, rain` hits the key next to l, and
  abandons the canal with a warning. A dropped space is the same: `carparks` is understood, but
  `redlion`, `brassband`, `auntmaud` and `queenvictoria` aren't.
- **Should a slip in `close` be forgiven?** After just `rain`, `close fog` is refused at no cost, but
  `clsoe fog` opens fog.
- **Should an anecdote's title name its subject?** Eleven of the 47 name nothing. After `rain`,
  `cricket` and `knees`, the list `knees, the last ball against Upper Dawdling, rain` abandons cricket.
