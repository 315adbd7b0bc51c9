# Reviews

## 2027-01-09, at feadc35
I called the release build through the C++ class, ten times a second, from a simulated room of my own. I played
100,000 random evenings in four trees, some with lost messages, late answers and boxes that leave the wire, and
checked the picture, the sound, each toggle and what was still on later. Then I tried the cases below by hand.
60 million calls among random events, with bad addresses and times near the clock's end, gave no panic.

Unless a case says otherwise, there's a player at 1000, the bar at 2000 and a console with only a toggle at 2100.
Each begins in standby, answers in 0.1 s, takes 2 s to start and says "standby" until it's up.

### Bugs, worst first
**1. A late "standby" that arrives after a box's own "on" gets it toggled off, or taken to be off for good.**
- Input: the console answers each question 3 s late, with what was true when it was asked. It also reports "on",
  unasked and at once, when it comes up. I choose it at 0 s. It's toggled at 5.9 s and reports "on" at 8.0 s. At 9.0 s
  it answers "standby" to the question of 6.0 s.
- Right: one toggle, and `watching`. By NOTES.md's rule 2, an untimed console that I choose isn't toggled off if it
  starts within 90 s. README.md's limit doesn't apply, since this start had a sign and was well within the hold.
- Got: a second toggle at 9.0 s, which turns it off, and a third at 31.0 s. Eight hours later the console is on, and
  the status is still `stalled` at 2100.
- If it answers in 1.5 s and starts in 8 s, there's one toggle, but the status stays `stalled` with the picture up. If
  I then choose the player, the console is never put to sleep.
- If the bar does this (answers in 1 s, starts in 12 s, player chosen), it's given the sound and plays it. But five
  minutes later `playing()` says the speakers, and the volume keys go to the television, against rule 9.
- It takes an unasked report that overtakes an answer. README.md doesn't rule that out, and the demo's daemon
  lets one do so.

**2. A source that's off, and drops off the wire now and then, keeps the other devices on all night.**
- Input: the ticket's case 1. I go from the player to the console, which reports standby 4 minutes later. Every
  5 minutes after that it's reported `left`, and `announced` 2 s later. It answers "standby" to every question.
- Right: the player sleeps, by the ticket's first must-hold and NOTES.md's rule 12. No limit in README.md covers this.
  The ticket does let `switching` start the 10 minutes again, but here nobody chose anything and nothing is switched.
- Got: no standby in eight hours, and 17,100 questions to the console. The status goes from `stalled` to `switching`
  for about 8 s at each return. With 15 minutes between returns, the player sleeps.

**3. A hub that answers every route with the input that it's on fills the wire, or takes the screen.**
- Input: a hub at 3000 is on, with a box at 3100. It reports `rerouted(0x3100)` 0.3 s after every route. I choose
  the player.
- Right: the wire goes quiet and the status gets to `watching`, as it does if I choose that hub. By rule 7, no box
  that answers routes within 10 s keeps the wire busy for ever, chosen or not.
- Got: 8,993 routes in an hour, and as many commands for the input and for the sound. The status was still
  `switching`, and nothing had been put to sleep.
- If it's the bar that answers, with `rerouted(0x2100)`, there are as many routes with the speakers chosen. With the bar
  as the output, there are 26, and then the choice becomes the console, which is toggled on. Nobody touched anything.

**4. A bar that comes back on the wire in standby gets its hub woken, for the rest of the night.**
- Input: a player at 1000, a hub at 2000 and the bar at 2100, which is the output. I choose the player. At 2 minutes the
  bar reports standby and leaves the wire, and at 3 the player reports standby. The hub is put to sleep at 12 minutes.
  Three hours later the bar announces itself, still in standby.
- Right: nothing is woken. I turned the bar off, and it's rightly left off, so the hub has nothing to carry. README.md
  called it proved that an announcement wakes no other device, and rule 5 says so even of a box that wakes to update.
- Got: `power_on` for the hub at once. It was still on five hours later, with the bar and the player off.

### Gaps for the owner to decide
I saw each of these. All but the first three are named in README.md or NOTES.md.
- **A bar that leaves the wire but goes on playing loses its hub.** In bug 4's room, the hub was put to sleep 10 minutes
  after the bar left, while I was watching the player. Should rule 3 cover that?
- **A source that's off the wire when I choose it gives `watching`,** with nothing woken and no picture.
- **A box that keeps the screen behind a plain switch,** by answering every route, is put to sleep there after 10 minutes.
- **Changing my mind can leave a box on all night.** I chose the console and, 1.5 s later, the player. The console
  came up and was never put to sleep. Nor was a bar that takes 8 s to start, when I chose the speakers 4 s after a source.
  It wasn't told to let go, either.
- **A bar that's the output and never comes up keeps its other sources on all night,** though it says "standby" each time.
- **A hub that stops answering keeps my earlier source on all night.** So does one that I turn off, if the press is
  heard just after its "standby". But if it leaves the wire and ignores routes, the box on the screen is put to sleep.
- **A console that has just begun an update is toggled off** if I choose it then. The picture came 100 s later.
- **A short session can cost a console its picture next time.** I turned it on with no press reported, and turned it and
  the bar off 4 minutes later. When I turned it on again in the same way, the bar wasn't woken. Rule 13 promises
  the picture.
- **A box that claims 11 s after every route is fought for ever:** 321 routes in an hour.
- **An updating box behind a chosen hub keeps the screen.**
- **Any key on the bar can change the output,** if the bar takes the sound within 90 s.

## 2027-01-09, at 8187897
I looked where the review above didn't: turning off, the television being off, moved cables, learned times, commands
that aren't acknowledged, repeated messages and restarts. I called the release build through the C++ class, ten times a
second, from a new simulated room in which no answer is out of date. Besides cases by hand, I played 168,000 random
evenings in four trees, with doubled messages, changing addresses, missed commands and restarts. Each ended in turning
off, a choice or a box turned on by hand. Those found only gaps, and the bugs are from the cases by hand.

These were all right: README.md's example, a clock that starts 28,000 years later, eight directors on eight threads, one
passed between threads, a forked process, a year of evenings (3.8 MB throughout) and a box that gives 43,874 places.

The room is as in the review above, unless a case says otherwise.

### Bugs, worst first
**1. A slow console is toggled off if it's plugged in where a quicker box used to be.**
- Input: the console takes 45 s to start, and has never been woken. I watch the player, which is timed at 2 s, and turn
  off. I swap their cables, so both are reported `left`, and each is `announced` at the other's place with its own address
  and key. Ten minutes later I choose the console, at 1000.
- Right: one toggle, and the picture at 45 s, as in a room where it was always at 1000. By rule 2, an untimed console that
  starts within 90 s isn't toggled off. NOTES.md keeps what was learned at a place, but README.md's limit only shortens the
  hold once the box's own wake has been timed.
- Got: toggles at 0.3 s, at 20.8 s, which turns it off, and at 41.3 s. The picture came at 86 s.
- It's the same if the console had been timed at 45 s before the swap, or if it's new and replaces the player a day later.

**2. A rejected route fills the wire if the source answers it, and the bar never gets the sound.**
- Input: some box rejects every route, so each is reported `undelivered`, as in tests/rerouting.tests. The player still
  hears each one, and claims the screen 0.1 s later. It's on, and I choose it.
- Right: a route once a second, and the bar woken and given the sound. NOTES.md says that a route is set again after 1 s,
  and that the sound doesn't wait for it. That's what happens if the player doesn't claim.
- Got: 35,997 routes in an hour, one at every call, and nothing at all for the bar. If the player begins in standby, the
  bar is woken but never given the sound. If it claims after 0.3 s, the sound gets through, among 11,992 routes.

**3. A hub that I turn off and on again can't be switched by hand.**
- Input: a hub at 3000 announces itself and answers questions, with boxes at 3100 and 3200. I choose 3100. At 2 minutes
  the hub reports standby. At 3 I turn it on, and the press is reported, but it only says that it's on if it's asked. At
  4, 9 and 14 minutes I press its input button, which gives `pressed_on` and `rerouted(0x3200)`.
- Right: it stays on input 2, and 3200 is brought up, by rule 8. None of README.md's limits covers this. It works if the
  hub reports "on" unasked.
- Got: each press is undone at once by a route to 3100. The hub is never asked, 3200 is never woken, and the status stays
  `stalled` at 3000. If the hub itself was my choice, it stays on input 2, but 3200 isn't woken.

**4. A bar that's off the wire for a moment as I turn off stays on all night.**
- Input: console chosen. The bar is reported `left`, I turn off 1 s later, and 1 s after that it's `announced`. It then
  reports "on".
- Right: a standby when it's back. NOTES.md says that turning off puts all others to sleep, and that a choice made while a
  device is off the wire counts for it too. One that leaves as it starts is asked when it's back.
- Got: standbys for the console and the player only. The bar was still on eight hours later.

**5. A bar that was already on is given a wake time, and is then not waited for.**
- Input: the bar takes 12 s to start and answers in 1.5 s. It's on when the director is made. I choose the player, turn
  off, and an hour later choose the console.
- Right: the bar has no wake time, since it has never woken. So the console waits for it, for up to 15 s.
- Got: `devices` says that the bar wakes in 0.5 s. At 8 s the status is `stalled` at 2000 and the console is toggled, 4 s
  before its hub is up. A bar that answers in 0.1 s, but misses the first question, is timed at 0.2 s with the same result.
- If that second choice is the player, and I turn off 2 s after it, both of the bar's standbys come while it's starting,
  and it's still on eight hours later. An untimed bar is put to sleep.

**6. The volume keys do nothing if I turn the bar back on just after turning off.**
- Input: player chosen. I turn off, and 5 s later press the bar's button to play music. It reports `bar_took_sound` 2 s
  after that, and nothing about its power. I press volume up a minute later, and again an hour later.
- Right: both go to the bar, by rule 9. NOTES.md says that taking the sound shows that it's on. They do if I wait 9 s.
- Got: nothing is sent for either, and `playing()` says nowhere. README.md allows a few seconds' doubt after a standby, but
  this one never ends.

### Gaps for the owner to decide
I saw each of these, and none is in the list above. The first three aren't named in README.md or NOTES.md.
- **A bar that claims the screen whenever it's given the sound is fought for ever:** 18,833 commands in an hour. Rule 7
  only speaks of answers to routes.
- **An idle box that leaves and rejoins the wire every 5 minutes never sleeps.**
- **A box that imitates a person is never caught out if it leaves the wire to sleep,** with no "standby". It turned the
  television and the bar on each of three times, for 5 minutes of its own, and they stayed on.
- **One box that claims every 5 minutes keeps the others on all night,** even in a stall, despite rule 12. Each claim makes
  the status `switching` for a moment.
- **A box that updates behind the bar can stay on for days,** with the television and the bar off. It's enough that I last
  turned off while the bar was starting, or that the bar reported its input in standby.
- **A box with only a toggle is never woken if each "standby" arrives twice** between two calls of `next_command`. The
  second cancels the first.
- **A box that's silent in standby is never woken if it misses three "power on" keys,** though each was reported
  `undelivered`.
- **Restarting the daemon while the console starts toggles it off.** The picture then came 103 s after the restart.
- **A press on a box just after I turn off can turn everything on for the night,** if it then updates within 90 s.
- **An update keeps the screen if its hub's report is heard before its claim,** even by 0.2 s. The console that I was
  watching was put to sleep 10 minutes later.
- **My chosen box doesn't get its 30 minutes.** It woke by itself during a stall, and was put to sleep when I turned off a
  minute later.
