# Reviews

## 2027-01-07, of commit 1aa470a

Two small bugs were found.

### What was tried
- 1,500 meetings and 3,000 rematches on the built program, against a separate model of the clock,
  rulings, warnings, two-link moves, hints, friends, divisions and minuted moves. They had lists that
  were short, too long, wrong partway or cut by midnight, and two divisions due at once. Only bug 2
  showed.
- Lists with numbers, letters, dashes, quotes, slips, repeats, split names, Unicode spaces, control
  codes, invalid UTF-8 and CR LF. Arrow keys and Ctrl-D on a terminal. The largest and smallest seeds.
- A 5 MB word and a 4 MB list, which take about a second at most. Very many lines slow a rematch down:
  10,000 unknown ones take 1 s, and 50,000 take 54 s. No player would type those, so it isn't counted.

### Bugs, worst first
1. **A right list that's lettered a) to d) is ruled wrong if its fourth answer is rain.**

       printf '%s\n' rain fog geese 'a) geese b) canal c) fog d) rain' | tmp/main --seed 2

   - Right: four correct answers, 9:26 pm and no warning. README.md says that an unknown word in a
     list is skipped, and rule 3 of NOTES.md that a right answer is never ruled wrong. A name may be
     typed as two words, but nobody means drains by `d) rain`.
   - Seen: the fourth answer is taken as drains. Rain is abandoned, with warning 1, and the minutes
     say "Cllr Ambler offered drains".

2. **Cllr Okafor's note can stay on the same waverer after a challenge.**

       printf '%s\n' fete vicar weddings 'weddings, vicar, fete' \
         fete vicar bees trousers 'trousers, bees, vicar, fete' | tmp/main --rematch --seed 51

   - Right: the note names Prewitt at 9:18 pm, so at 9:33 pm it should name Sprigg, who is undecided
     too. NOTES.md says that it "moves on to another undecided waverer after each challenge".
   - Seen: both notes say "Get onto hedgehogs, and finish the story. Cllr Prewitt is wavering." A note
     stayed put like this in 635 of the 3,000 rematches. Its advice was still true.

### For the owner to decide
These follow the written rules, but can hurt a player who remembers perfectly. All are
with `--seed 2`, after `rain`, `fog` and `canal` unless it says otherwise.
- **Should a slip in a list cost more than on its own line?** A slip in a short name isn't guessed at.
  Alone, it's an unknown line and is free. But `canal, fgo, rain` abandons fog, with a warning.
- **Should arrow keys be ignored?** Lists make lines long enough to want editing, but an arrow key's
  code joins the next word. `canal, `, Left, Right, `fog, rain` skips fog and draws a warning.
  `canal, fog, `, Left, `rain` offers drains.
- **Should words about one answer count as another?** After `rain`, `cricket` and `knees`, the game's
  own title for the anecdote, `the knee that foretells the weather`, closes knees and then offers rain,
  which draws a warning. Likewise, `not rain, canal` offers rain.
- **Should a slip be forgiven in a name that's typed as two words?** `band stand` and `bandstnad` are
  the bandstand, but `band stnad` is the brass band, and opens it as a meeting's first line.
