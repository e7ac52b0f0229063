# Which Reminds Me, Chairman

A game for the terminal. The motion to pull down the bandstand expires at midnight, and nobody can
vote while you are speaking. It is nine o'clock. Digress, digress from the digression, and find your
way back from memory whenever the Chair demands relevance. A meeting takes about fifty lines.

    stet build
    tmp/main             # a new meeting
    tmp/main --seed 2    # the meeting that the minutes call no. 2

## How to play

| Type | To |
|-|-|
| a subject, such as `pigeons` or `which reminds me of a goose` | digress to it. The prompt lists those that are one link away. One that's two links away opens the subject in between as well. For any other, a friend whispers which way to start |
| `anyway` | finish your latest digression, and go back one |
| a subject, after the Chair calls ORDER | close that digression. Name them all, latest first, one to a line |
| `pass` | admit that you've forgotten which is next |
| `help`, `sit down` | see the rules, or give up |

- A digression earns 2 minutes, and 1 more for each that it's inside. Its ending earns 3 if the Chair
  asked for it, and 1 after `anyway`. Nothing earns time twice.
- Each of four listeners has a subject that they can't resist, which is worth 7 minutes.
- A wrong answer or a pass abandons that anecdote and draws a warning. You'll be heckled about it
  until you go back and finish it.
- Naming three subjects in a row that earn nothing also draws a warning. The third warning loses.

Win or lose, the Clerk then reads the minutes. For a short meeting, try:

    printf '%s\n' rain fog canal canal rain rain 'sit down' | tmp/main --seed 2

The 48 subjects are in src/subjects.stet, their links in src/links.stet and their anecdotes in
src/anecdotes.txt.

## What's proved, and what's tested

The speech, the rulings and the minutes are all written from one record of events (src/record.stet).
These are proved of that record, for every game:
- Each digression follows a link in the web from the subject that you were on. Outside a challenge,
  a linked subject that isn't already open is always allowed.
- An opening, an ending or a listener's speech earns time on its first hearing and never again, and
  nothing else earns any.
- Every count, correction and list that the Chair gives matches the open digressions and their
  order. An answer is accepted just when it names the latest, and costs a warning just when it doesn't.
- The bandstand is saved on the move that reaches midnight, and never before.
- A heckle about repetition follows a real repeat, and gives a time when that subject was heard. A
  heckle about an anecdote is about one that was abandoned and hasn't been finished.
- Each entry's time is the sum of the minutes before it.

These are only tested: understanding what you type, looking up a link in the web, turning the record
into speech and minutes, finding two-link routes and hints, when the Chair challenges and listeners
heckle, the warnings for wasting time, that every subject can be reached, and that a good memory
wins.
