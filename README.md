# Which Reminds Me, Chairman

This is a game for the terminal, in which you are a town councillor who wants to save the bandstand.
The motion to pull it down expires at midnight, and nobody can vote while you are speaking. It is
nine o'clock. You digress, digress from the digression, and find your way back from memory whenever
the Chair demands relevance. A meeting takes some thirty to fifty lines.

    stet build
    tmp/main             # a new meeting
    tmp/main --seed 2    # the meeting that the minutes call no. 2
    tmp/main --rematch   # a harder night, with votes to win. It works with --seed too

## A short meeting

This command digresses three times, answers the Chair, and then gives up:

    printf '%s\n' rain fog canal 'canal, fog, rain' 'sit down' | tmp/main --seed 2

Here is some of what it prints:

    [9:00 pm | 180 minutes to go | 0 deep | warnings 0/3]
    ...
    You are on the bandstand, which reminds you of: the brass band, car parks,
    deckchairs, the fete, paint, pigeons, Queen Victoria, rain, weddings.

    YOU:         Which reminds me, Chairman, of rain. In the bandstand one gets the
                 same rain, but later. We get nine kinds of rain here, and I
    ...
    CHAIR:       ORDER! I have been very patient, and at one point asleep. You have
                 3 digressions open. Close them by name, latest first.

    [9:09 pm | 171 minutes to go | 3 deep | warnings 0/3]
    Which digression do you close?

    YOU:         I was telling you about the draining of the canal. It was the
                 plug. The canal was next seen in the cellar of the Bowls Club.
                 (For 3 minutes, you let this sink in.)
    CHAIR:       Correct. That leaves 2.
    ...
    THE BANDSTAND IS LOST.

## How to play

You win when the clock reaches midnight. You lose if the Chair gives you three warnings, or if you
type `sit down`. Either way, the Clerk then reads the minutes. Type `help` to see the rules.

### Digressing

The game has 48 subjects, joined by a web of links, and the prompt lists those that are one link
from where you are. Type one, such as `pigeons` or `which reminds me of a goose`, to open a
**digression**. You begin its anecdote, and it stays open until you close it by telling the ending.

If you name a subject that's two links away, you open the one in between as well, which may bring
the Chair in unannounced. He refuses one that's further, and your ally Cllr Okafor whispers a hint
about which way to start.

A digression earns 2 minutes, and 1 more for each that it's inside. Each of four listeners has a
subject that they can't resist, and their speech on it earns 7. Whenever you're at the bandstand,
Cllr Okafor's note suggests one that's left. Nothing earns time twice, and naming three subjects in
a row that earn nothing draws a warning.

### Answering the Chair

Every few digressions, the Chair calls ORDER. This is a **challenge**, and you must close all of
your open digressions by naming them from memory, latest first. Each ending earns 3 minutes. If
you've forgotten which is next, type `pass` on a line of its own. A wrong answer or a pass abandons
that anecdote and draws a warning, and you'll be heckled about it until you go back and finish it.

You can give several answers on one line, such as `canal, fog, rain`. This is a **list**.
- Each answer counts as it would on its own line, in the order typed. If the list is shorter than
  what's open, the challenge goes on.
- The Chair stops you at the first wrong answer, and doesn't hear the rest.
- A list that names more subjects than are open is turned away at no cost, and so is any list
  outside a challenge.
- A list needn't have commas, and you can letter its items, as in `a) canal b) fog`. A subject
  that's named twice counts once, where it first comes.

### Going back unprompted

Outside a challenge, `anyway` closes your latest digression, and its ending earns 1 minute.

You can also close it by name. A line that begins with `anyway`, `close` or `back to` is a
**closing line**, and may name either the latest digression or the subject that it goes back to. So
after `rain` and `fog`, you can type `close fog`, `anyway, fog` or `back to rain`. The Chair refuses,
at no cost, a subject that's further back, or a `close` of one that isn't open. After `anyway` or
`back to`, a subject that isn't open is a new digression.

### What's understood

- A slip of one letter is guessed at, and the guess is your move. So a rare word that's one letter
  from a subject may be taken for it: "costard" means custard.
- A name can be split in two by white space or a single hyphen, and by nothing else. So `d rain` is
  drains, but `d) rain` is rain.
- Each anecdote has a **title**, which follows "I was telling you about". It does just what its
  subject's name would, so `the man on level three` is car parks. Part of a title, or one with a
  slip, is read word by word.
- The four arrow keys are ignored, as if you had never pressed them. They don't move the cursor.

There are limits to what's understood:
- In a challenge, name the digression that you're closing, even after `back to`. There,
  `back to fog` offers fog as your answer.
- A word that isn't understood is skipped in a list, even if it's a slip such as `fgo` or `cana;`.
  So `canal, fgo, rain` offers rain as the second answer. "Not" is skipped too, so `not rain, canal`
  offers rain first.
- No slip is forgiven in `close`, or in a name that's split in two: `band stnad` is the brass band.
  Nor is a dropped space, as in `redlion`.

## The rematch

With `--rematch`, your opponent Cllr Stubbs has read the standing orders, and will move that you be
no longer heard. The rules above still apply, but you also need friends.

Cllrs Wimbush, Prewitt, Lady Orme and Sprigg are undecided, and are called the **waverers**. The
meeting's number deals each of them a **pet** subject, three links from the bandstand, and a **sore**
subject, one or two links from it. The introduction gives the deal.

If you finish the anecdote about a pet, by a right answer or unprompted, its waverer is your friend.
Opening or abandoning it isn't enough, but you can go back. If you open a sore subject, its waverer
is against you for good, friend or not. Two-link moves and hints never go through a sore subject, so
a subject may be too far, or have no hint. You can still name a sore subject yourself.

At 10:00, 11:00 and 11:30 pm there's a vote, called a **division**. You need 1, 2 and 3 friends, or
the bandstand is lost. A division is held at the end of the move that reaches its time, or after the
last answer if a challenge is on or that move brings one. Midnight, the third warning and sitting
down come first.

The prompt shows your friends and the next division. Among the subjects that it offers, it marks the
sore ones, and each pet that could still win somebody. Cllr Okafor's note names such a pet, and
after a challenge it names another if there is one. Type `friends`, even in a challenge, to see each
waverer's pet, sore subject and side.

## What's proved, and what's tested

The speech, the rulings and the minutes are all written from one record of events. The proofs start
from a move that has been understood, and stop at that record. These are proved, for every game:

- **Digressions follow the web.** Each follows a link from the subject that you were on. Outside a
  challenge, you can reach any subject within two links, by a way that keeps clear of the bandstand
  and what's open, and has no sore subject in between, unless midnight cuts the move short. A sore
  subject is opened only when you name it. For a subject that's further, the hint starts a shortest
  way that keeps clear of the same things, if there is one.
- **Only new material earns time.** An opening, an ending or a listener's speech earns the minutes
  given above, once, and nothing else earns any.
- **The Chair is right.** His counts, corrections and lists match the open digressions and their
  order. He accepts an answer just if it names the latest, and hears a list in order, up to its end,
  its first wrong answer or midnight. He challenges after the waits that NOTES.md gives, and goes on
  until nothing is open. A line that names several subjects never opens a digression.
- **Closing is safe.** Outside a challenge, a closing line does what's described above. An attempt
  to close there takes the latest digression or nothing, and draws no warning.
- **Warnings and heckles are deserved.** A warning is given for just the reasons above, and no line
  draws two. Every repeat is heckled, and every heckle is about a real repeat, or an anecdote that
  was abandoned and hasn't been finished.
- **Votes are counted truly.** The waverers take sides as described above, and announce each change
  once. Divisions are held when they're due, in order and once each, and count just your friends.
  The waverer who is chosen for Cllr Okafor's note is undecided.
- **The meeting ends when it should.** The bandstand is saved on the move that reaches midnight, and
  never before. It's lost by the third warning, by sitting down or at a division with too few
  friends, and in no other way.
- **The record is true.** Every single move is entered, with nothing else in your name, though for a
  list that's only tested. No entry is ever changed, and each one's time is the sum of the minutes
  before it.

`stet prove --list-claims` lists the claims themselves, which have the finer points.

These are only tested:

- What you type is understood as the right move. That includes slips, split names, titles, closing
  lines, the subjects in a list and arrow keys.
- A list is recorded, spoken and minuted as its answers would be on lines of their own, and closing
  by name prints what `anyway` would.
- The speech, the prompts and the minutes say what the record does. In generated games, each item of
  the minutes is compared with a second clerk's, and the facts in each ruling and heckle are checked.
- Cllr Okafor's note about a waverer moves on after a challenge, an abandoned anecdote does get
  heckled, the Chair's patience varies, and the prompt shows when a challenge is close.
- Every subject can be reached, each but the bandstand has an anecdote of its own, no pair is linked
  twice, and each link's sentence mentions both ends.
- A rematch's deal is within its limits, for meetings 0 to 999 and generated numbers. The proofs
  hold for any deal.
- A good memory wins an ordinary meeting. A player who also steers wins rematches 0 to 9999, which
  are all that the game picks for itself, and generated numbers too.
- The program doesn't crash. A script plays 80 whole meetings, 30 rematches and some huge inputs on
  it. Indexes and sums that the compiler can't prove safe are checked at run time.

To check it all, run `stet prove --thorough` and then `stet test --thorough --scripts`.

## Finding your way round src/

| For | See |
|-|-|
| the subjects and the people | subjects.stet, links.stet, anecdotes.txt, listeners.stet and waverers.stet |
| reading a line | commands.stet, which uses words.stet, titles.stet, keywords.stet and lookalikes.stet |
| the rules | meeting.stet, which enters events in record.stet, and okafor.stet for the note |
| what's printed | narration.stet and minutes.stet |
| the terms that the claims use | meeting_terms.stet and record_terms.stet |
| the helpers that tests share | games.tests, and main.tests for tests of the whole program |
