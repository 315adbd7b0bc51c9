# Reviews

## 2027-01-09, at feadc35
I called the release build through the C++ class, ten times a second, from a simulated room of my own. I played
100,000 random evenings in four trees, some with lost messages, late answers and boxes that leave the wire, and
checked the picture, the sound, each toggle and what was still on later. Then I tried the cases below by hand.
60 million calls among random events, with bad addresses and times near the clock's end, gave no panic.

Unless a case says otherwise, there's a player at 1000, the bar at 2000 and a console with only a toggle at 2100.
Each begins in standby, answers in 0.1 s, takes 2 s to start and says "standby" until it's up.

### Bugs, worst first
**1. A late "standby" that arrives after a box's own "on" gets it toggled off, or taken to be off for good.**
- Input: the console answers each question 3 s late, with what was true when it was asked. It also reports "on",
  unasked and at once, when it comes up. I choose it at 0 s. It's toggled at 5.9 s and reports "on" at 8.0 s. At 9.0 s
  it answers "standby" to the question of 6.0 s.
- Right: one toggle, and `watching`. By NOTES.md's rule 2, an untimed console that I choose isn't toggled off if it
  starts within 90 s. README.md's limit doesn't apply, since this start had a sign and was well within the hold.
- Got: a second toggle at 9.0 s, which turns it off, and a third at 31.0 s. Eight hours later the console is on, and
  the status is still `stalled` at 2100.
- If it answers in 1.5 s and starts in 8 s, there's one toggle, but the status stays `stalled` with the picture up. If
  I then choose the player, the console is never put to sleep.
- If the bar does this (answers in 1 s, starts in 12 s, player chosen), it's given the sound and plays it. But five
  minutes later `playing()` says the speakers, and the volume keys go to the television, against rule 9.
- It takes an unasked report that overtakes an answer. README.md doesn't rule that out, and the demo's daemon
  lets one do so.

**2. A source that's off, and drops off the wire now and then, keeps the other devices on all night.**
- Input: the ticket's case 1. I go from the player to the console, which reports standby 4 minutes later. Every
  5 minutes after that it's reported `left`, and `announced` 2 s later. It answers "standby" to every question.
- Right: the player sleeps, by the ticket's first must-hold and NOTES.md's rule 12. No limit in README.md covers this.
  The ticket does let `switching` start the 10 minutes again, but here nobody chose anything and nothing is switched.
- Got: no standby in eight hours, and 17,100 questions to the console. The status goes from `stalled` to `switching`
  for about 8 s at each return. With 15 minutes between returns, the player sleeps.

**3. A hub that answers every route with the input that it's on fills the wire, or takes the screen.**
- Input: a hub at 3000 is on, with a box at 3100. It reports `rerouted(0x3100)` 0.3 s after every route. I choose
  the player.
- Right: the wire goes quiet and the status gets to `watching`, as it does if I choose that hub. By rule 7, no box
  that answers routes within 10 s keeps the wire busy for ever, chosen or not.
- Got: 8,993 routes in an hour, and as many commands for the input and for the sound. The status was still
  `switching`, and nothing had been put to sleep.
- If it's the bar that answers, with `rerouted(0x2100)`, there are as many routes with the speakers chosen. With the bar
  as the output, there are 26, and then the choice becomes the console, which is toggled on. Nobody touched anything.

**4. A bar that comes back on the wire in standby gets its hub woken, for the rest of the night.**
- Input: a player at 1000, a hub at 2000 and the bar at 2100, which is the output. I choose the player. At 2 minutes the
  bar reports standby and leaves the wire, and at 3 the player reports standby. The hub is put to sleep at 12 minutes.
  Three hours later the bar announces itself, still in standby.
- Right: nothing is woken. I turned the bar off, and it's rightly left off, so the hub has nothing to carry. README.md
  called it proved that an announcement wakes no other device, and rule 5 says so even of a box that wakes to update.
- Got: `power_on` for the hub at once. It was still on five hours later, with the bar and the player off.

### Gaps for the owner to decide
I saw each of these. All but the first three are named in README.md or NOTES.md.
- **A bar that leaves the wire but goes on playing loses its hub.** In bug 4's room, the hub was put to sleep 10 minutes
  after the bar left, while I was watching the player. Should rule 3 cover that?
- **A source that's off the wire when I choose it gives `watching`,** with nothing woken and no picture.
- **A box that keeps the screen behind a plain switch,** by answering every route, is put to sleep there after 10 minutes.
- **Changing my mind can leave a box on all night.** I chose the console and, 1.5 s later, the player. The console
  came up and was never put to sleep. Nor was a bar that takes 8 s to start, when I chose the speakers 4 s after a source.
  It wasn't told to let go, either.
- **A bar that's the output and never comes up keeps its other sources on all night,** though it says "standby" each time.
- **A hub that stops answering keeps my earlier source on all night.** So does one that I turn off, if the press is
  heard just after its "standby". But if it leaves the wire and ignores routes, the box on the screen is put to sleep.
- **A console that has just begun an update is toggled off** if I choose it then. The picture came 100 s later.
- **A short session can cost a console its picture next time.** I turned it on with no press reported, and turned it and
  the bar off 4 minutes later. When I turned it on again in the same way, the bar wasn't woken. Rule 13 promises
  the picture.
- **A box that claims 11 s after every route is fought for ever:** 321 routes in an hour.
- **An updating box behind a chosen hub keeps the screen.**
- **Any key on the bar can change the output,** if the bar takes the sound within 90 s.
