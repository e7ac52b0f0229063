# Which Reminds Me, Chairman

A game for the terminal. The motion to pull down the bandstand expires at midnight, and nobody can
vote while you are speaking. It is nine o'clock. Digress, digress from the digression, and find your
way back from memory whenever the Chair demands relevance. A meeting takes about fifty lines, or
about thirty if you answer him in lists.

    stet build
    tmp/main             # a new meeting
    tmp/main --seed 2    # the meeting that the minutes call no. 2
    tmp/main --rematch   # a harder night, with votes to win. It works with --seed too

## How to play

| Type | To |
|-|-|
| a subject, such as `pigeons` or `which reminds me of a goose` | digress to it. The prompt lists those that are one link away. One that's two links away opens the subject in between as well, and may bring the Chair in unannounced. For any other, a friend whispers which way to start |
| `anyway` | finish your latest digression, and go back one |
| `close fog`, `anyway, fog` or `back to rain` | do the same by name. Name the latest digression, or the subject that it goes back to. The Chair refuses one that's further back, or a `close` of one that isn't open, at no cost. After `anyway` or `back to`, a subject that isn't open is a new digression |
| a subject, after the Chair calls ORDER | close that digression. Name them all, latest first |
| a list, such as `canal, fog, rain`, after he calls ORDER | give several answers in one breath, in the order typed. If it's shorter than what's open, the challenge goes on |
| `pass`, on a line of its own | admit that you've forgotten which is next |
| `help`, `sit down` | see the rules, or give up |

- A digression earns 2 minutes, and 1 more for each that it's inside. Its ending earns 3 if the Chair
  asked for it, and 1 after `anyway`. Nothing earns time twice.
- Each of four listeners has a subject that they can't resist, which is worth 7 minutes.
- A wrong answer or a pass abandons that anecdote and draws a warning. You'll be heckled about it
  until you go back and finish it.
- Each answer in a list counts as it would on its own line. The Chair stops you at the first wrong one
  and doesn't hear the rest, so a line never costs more than one warning. A list that names more
  subjects than are open is turned away at no cost, and so is any list outside a challenge.
- A list needn't have commas, and you can letter its items, as in `a) canal b) fog`. A subject that's
  named twice counts once, where it first comes.
- An anecdote's title, which follows "I was telling you about", does just what its subject's name
  would, so `the man on level three` is car parks. Part of a title, or one with a slip, is read word
  by word.
- A name can be split in two by white space or a single hyphen, and by nothing else. So `d rain` is
  drains, but `d) rain` is rain.
- Naming three subjects in a row that earn nothing also draws a warning. The third warning loses.
- A slip of one letter is guessed at, and the guess is your move. So a rare word that's one letter
  from a subject may be taken for it: "costard" means custard.
- The four arrow keys are ignored, as if you had never pressed them. They don't move the cursor.

There are limits to what's understood:
- In a challenge, name the digression that you're closing, even after `back to`. There, `back to fog`
  offers fog.
- A word that isn't understood is skipped in a list, even if it's a slip such as `fgo` or `cana;`. So
  `canal, fgo, rain` offers rain as the second answer. "Not" is skipped too, so `not rain, canal`
  offers rain first.
- No slip is forgiven in `close`, or in a name that's split in two: `band stnad` is the brass band.
  Nor is a dropped space, as in `redlion`.

Win or lose, the Clerk then reads the minutes. For a short meeting, try:

    printf '%s\n' rain fog canal canal rain rain 'sit down' | tmp/main --seed 2

The 48 subjects are in src/subjects.stet, their links in src/links.stet and their anecdotes in
src/anecdotes.txt.

## The rematch

With `--rematch`, Stubbs has read the standing orders, and will move that you be no longer heard. The
rules above still apply, but you also need friends.

- **The waverers.** Cllrs Wimbush, Prewitt, Lady Orme and Sprigg are undecided. The meeting's number
  deals each a pet subject, three links from the bandstand, and a sore subject, one or two links from
  it. The introduction gives the deal.
- **Friends.** Finish the anecdote about a pet, by a right answer or unprompted, and its waverer is
  your friend. Opening or abandoning it isn't enough, but you can go back. Open a sore subject, and
  its waverer is against you for good, friend or not.
- **Ways round.** Two-link moves and hints never go through a sore subject, so a subject may be too
  far, or have no hint. You can still name a sore subject yourself.
- **Divisions.** At 10:00, 11:00 and 11:30 pm you need 1, 2 and 3 friends, or the bandstand is lost.
  A division is held at the end of the move that reaches its time, or after the last answer if a
  challenge is on or that move brings one. Midnight, the third warning and sitting down come first.
- **Keeping track.** The prompt shows your friends and the next division, and marks each sore subject
  and each pet that could still win somebody. Cllr Okafor's note names such a pet, and after a
  challenge it names another if there is one. `friends` lists each waverer's pet, sore subject and
  side. It isn't a move, and works in a challenge.

## What's proved, and what's tested

The speech, the rulings and the minutes are all written from one record of events (src/record.stet).
The proofs start from a move that has been understood, and stop at that record. So reading what you
type and printing the result are only tested. These are proved, for every game:
- **Digressions.** Each follows a link in the web from the subject that you were on. Outside a
  challenge, you can always digress to a subject that's one link away, unless it's open or is the
  bandstand. A sore subject is opened only when you name it.
- **Two-link moves.** You can also digress to such a subject from two links away, if there's one in
  between that isn't open, sore or the bandstand. The one in between is new if it can be. Midnight
  can cut the move short.
- **Hints.** "Too far" is ruled only when neither kind of move gets there. The hint then starts a
  shortest way that goes round the open subjects, the sore ones and the bandstand. It's missing only
  if there's no such way.
- **Time.** An opening, an ending or a listener's speech earns the minutes given above on its first
  hearing and never again, and nothing else earns any.
- **Rulings.** Every count, correction and list that the Chair gives matches the open digressions and
  their order. An answer that names the latest is accepted. Any other, or a pass, abandons the
  latest and costs one warning. The challenge lasts until nothing is open.
- **Lists.** A list is turned away, changing nothing, if there's no challenge or it's longer than
  what's open. Any other is heard in order, up to its end, its first wrong answer or midnight. Each
  answer that's heard takes the latest digression off. A wrong one costs a warning, and a right one
  doesn't. A line that names several subjects never opens a digression.
- **Closing.** Outside a challenge, `anyway` closes the latest digression, and so does a closing line
  that names it or the subject that it goes back to. Naming one that's further back is refused, and so
  is a `close` of one that isn't open. Each refusal is recorded and changes nothing else. No attempt to
  close there takes more than the latest digression or draws a warning, and a `close` never opens one.
  After `anyway` or `back to`, a subject that isn't open is an attempt to digress, under the rules for
  those. In a challenge, a closing line that names one subject is judged as an answer.
- **Other moves.** An unknown line, and a `pass` or an `anyway` that's out of place, are recorded and
  change nothing else.
- **Challenges.** The first comes after 3 or 4 digressions have been opened or closed. The Chair lets
  a move finish, and waits until one is open. Both numbers rise by one each time.
- **Warnings.** One is given for a wrong answer, a pass in a challenge, or a third subject in a row
  that earns nothing, and for nothing else. No line draws more than one, whatever is typed.
- **Changes of side.** A waverer is against you if you've ever opened their sore subject. Otherwise
  they're a friend if you've finished their pet, and undecided if you haven't. They announce each
  change once, truthfully, by the end of the move, and it takes no time.
- **Cllr Okafor's note.** The waverer who is chosen for it is undecided, and one is chosen whenever any
  is. That it moves on after a challenge is only tested.
- **Divisions.** They're held only in a rematch, in order and once each, and count just your friends.
  None is held before its time, in a challenge, on a move that brings one, or after midnight, the
  third warning or sitting down. Otherwise, none that's due is left unheld at the end of a move, unless
  an earlier one was lost. Holding one changes nothing about the clock, your digressions, your
  warnings, the Chair's patience or three subjects in a row.
- **The end.** The bandstand is saved on the move that reaches midnight, and never before. It's lost
  on the move that draws the third warning, when you sit down, or at a division where you have fewer
  than its 1, 2 or 3 friends, and in no other way. Nothing follows the adjournment.
- **Heckles.** Every repeat is heckled. A heckle about repetition follows a real repeat, and gives the
  time of the first hearing. A heckle about an anecdote is about one that was abandoned and hasn't
  been finished. A listener makes a speech when their weakness is first opened, and only then.
- **The record itself.** Every single move is entered, with nothing else in your name. For a list,
  that's only tested. No entry is ever changed, and each one's time is the sum of the minutes before
  it.

It's also proved that looking up a link's sentence gives the one that's written for that link.

These are only tested:
- Understanding what you type, and passing it on as the right move. That includes slips, names
  typed as two words, whole titles, which lines are closing lines, which subjects a list names and in
  what order, and that no other word of the game's own prose is taken for a subject.
- That an arrow key changes nothing that's said or minuted, wherever it's pressed.
- That a list is recorded, spoken and minuted as the answers that were heard would be on lines of
  their own, and adds no other move. So are the one prompt after it, and what you're told when it's
  stopped or turned away.
- That closing by name prints just what `anyway` would have, for the rest of the game.
- Turning the record into speech, prompts and minutes. In generated games, each item of the minutes
  is compared with a second clerk's, for its time, order, indent and wording, and the facts in each
  ruling and heckle are checked. So are the friends and the next division in a rematch's prompt. A
  script also plays 80 whole games and 30 rematches on the built program.
- That an abandoned anecdote does get heckled, that the Chair uses both the shorter wait and the
  longer, and that the prompt shows when he's close.
- The web and the anecdotes themselves: every subject can be reached and has an anecdote of its own,
  no pair is linked twice, and each link's sentence mentions both ends.
- That a rematch's deal is within its limits, for meetings 0 to 999 and generated numbers. The proofs
  hold for any deal.
- That every rematch can be won. A player who remembers and steers wins meetings 0 to 9999, which are
  all that the game picks for itself, and generated numbers too.
- That a good memory wins an ordinary meeting, and that the program doesn't crash. Indexes and sums
  that the compiler can't prove safe are checked at run time.
