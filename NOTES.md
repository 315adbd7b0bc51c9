# Notes

## Open questions
None.

## Rules that must always hold
README.md's limits are the only exceptions, and it explains the words that are used here.
1. Once I choose another source, no leftover command from my earlier choice is sent.
2. A power toggle is never repeated without checking the device's state, so my console isn't turned
   off by the button that should turn it on. An untimed console that I choose or press isn't toggled
   off, if it starts within 90 s.
3. Nothing on the current picture or sound path is put to sleep automatically. That includes whatever
   is playing the sound.
4. One button brings up my source, and a box that's slow or silent doesn't stop the rest.
5. A box that wakes for an update doesn't turn on my television, keep my screen or wake any other
   device, even if it's the one that I chose last.
6. A box that I turn on gets its picture to my screen, whatever I chose last and whatever has slept
   meanwhile.
7. No box or hub that answers routes within 10 s keeps the wire busy for ever, chosen or not. Nor does the
   chosen box if it's slower, or a hub that reports the changes that it was told to make. A box doesn't lose
   its trust by answering a route.
8. A hub that I switch by hand stays where I put it, if it's on the way to my source or is itself my
   choice, whether or not it announces itself. However quickly I step through its inputs, it stays on the
   last one, and that source is brought up. Nothing more is sent to bring up an input that I've stepped past.
9. The volume keys change whatever is playing the sound.
10. Only I change the output, and that never costs me my picture or turns the television on. While I've
    chosen the speakers, the bar is never given the sound, and nothing is woken for it.
11. A source that has gone off, or never came up, doesn't keep devices that I'm not using awake all night.

## Other rules
These are the ones that neither SPEC.md nor README.md gives.

**The tree**
- A device is known by its place, so its trust and its hold outlast its leaving the wire or changing its address.
  A choice that's made while it's away counts for it too, if it's one of the last 14 to leave.
- A place where nothing has announced itself can be chosen, and is switched to without being woken.

**Waking**
- Each device waits for the hubs in front of it: 15 s for a hub that hasn't been timed, and otherwise
  one and a half times its wake time plus at least 5 s. A hub that's later is switched when it turns up.
- One choice tries to wake a device three times. One with a "power on" key gets a fourth, which waits
  until it says that it's in standby. A toggle is only ever used to wake, so a box with no other key
  can't be woken unless it answers in standby.
- The questions stop after 90 s, or if that's later, 20 s after the hold has ended. Holds that begin during
  the questions add at most 4 minutes to them. A device that comes back on the wire is asked for another
  90 s, but isn't woken if it had come up or been given up on.
- A question is repeated after twice the device's reply time, and at least 1 s. An answer that's more
  than 10 s late is taken for a new one. Learned times rise at once and fall slowly. A wake is timed from
  its first try, even if the device spends it off the wire.
- A timed device's hold is twice its wake and reply times, if that's over 20 s. The fourth "power on" waits
  for that shorter hold, timed or not. Any hold ends when the device answers that it's on.
- A device that joins the wire takes on the latest hold of any that left, since it may be the same box.
  If it's back with both its addresses and has been timed, that's for no longer than its own hold.
- A device in use that goes off is left off until a source is brought up again, unless that's heard
  within 10 s of the viewer's choice. For the bar and its hubs, choosing the bar counts as both.
- A device in use that says that it's off, while its "on" is protected from late answers, is asked once no
  earlier answer can be on its way. It's off if it then says so, or is silent for 10 s, and that counts as
  heard at its earlier report. A bar that's on after all is told about the sound again.
- Any other device in use that says that it's off, and was asked in the last 10 s, is asked for 10 s more.
  An "on" that may be a late answer to a question from before then is checked in the same way.
- A hub in use that has gone off or never came up, and last said "standby", is asked for 90 s after a press, a
  request or a change of input. So is one that goes off within 10 s after those, since that may be older news.
  It isn't woken, and the status stays until it's up. A run of presses and requests, each within 90 s of the
  last, adds at most 4 minutes of questions. A chosen device only counts as a hub if it's the bar, has a
  connected device behind it or reports an input.
- An input or route that wasn't acknowledged is set again after 1 s. The sound doesn't wait for a route.

**Who gets the screen.** For any box that claims it, chosen or not, the first of these applies.
1. Its own button was pressed up to 90 s before or 10 s after, with no other choice since: it gets it.
   A later press doesn't count if the box has said in between that it's off.
2. It was woken or pressed in the last 90 s, for an earlier choice: it doesn't.
3. Devices are being turned on or off, or were in the last 10 s: it doesn't. For the chosen box, its own
   start doesn't count, but a route in the last 10 s does.
4. It also asked for the television in the last 10 s, and is trusted: it gets it.
5. Otherwise it's taken to be updating, and doesn't.

- A box that got the screen by 4 loses its trust if the viewer chooses something else within 30 s, or
  if it sleeps within 15 minutes with no key pressed. It regains it if the viewer chooses it within
  30 s of a refusal by 5.
- A box behind a chosen hub is judged as the chosen box is. If it gets the screen, it becomes the choice.

**A claim from the chosen box**
- If it gets the screen, its hubs are checked, woken and set again, and so is the bar if that's the
  output. If not, it keeps the screen, and nothing is woken.
- A bar that isn't in front of it stays off if that was reported off, unless the box was off at
  the time or has been since. Dropping off the wire counts as off.
- One press brings it up once. If it has slept since, that press counts again only with a request.
- It only overrules a slower box that was pressed before it.
- For 90 s after a route, unless it goes off, a claim may be an answer. Such a claim has no effect on
  trust, though one that's over 10 s late and comes with a request can wake a hub. If a second in a row
  gets the screen, everything but the route is sent.
- If it or one of its hubs seems to go off, the next claim isn't a second in a row. That's only so five times
  running, until there's another choice or one goes off with no route due or sent in 90 s.
- If it goes off and then reports that it's on, with no press, its route waits up to 10 s for its claim.

**Answers to routes**
- Past a box's first five answers, no route is sent when a hub reports that it followed that box, or when the
  box is on my source's way and is seen to come up by its claim. A route that's due for another reason is
  still sent.
- Each place has one count, for its claims and its reports of an input, whether or not it has announced itself.
  Answers from a hub that's on the way but not in use are counted too, and so are reports of one of the
  television's own inputs.
- Turning on the chosen box starts the counts again. But if its claim may be an answer, that takes a press, and
  isn't so while the screen is in doubt.
- The screen is in doubt if it was last won by a claim that may have been an answer, until there's another
  choice or 90 s pass with no route. Meanwhile, any claim with no press within 10 s after a route is refused.

**A hub's reports**
- A hub in use that's stepped is followed, unless 3 above applies, it's taken to be answering a route, or it's
  following a box that was refused in the last 10 s, announced or not. Any other change is undone, except on a
  chosen hub. The later steps in a run are free of 3, and the run also ends if the hub leaves the wire.
- A step in between doesn't end a refused box's 10 s, unless the hub has already followed that box. If the box
  claimed again after the hub was switched away, the hub has to have followed each of those claims.
- A switch that's my choice or is on its way is in use even if it never announces itself. One that announces
  itself but doesn't answer is in use after its 90 s to wake, since it may be starting. One that's only in front
  of the bar is in use once it has come up, so a plain switch there never is. With the speakers chosen, the bar
  and its hubs are only in use for the picture.
- A hub that's followed gets the route, but isn't told to switch to the input that it has just reported,
  unless it may still be reporting a switch from the last 90 s.
- A report of an input that it was told in the last 90 s may be an echo, once for each command. It's
  followed, but after a pause. That's nothing at first, and then 1 s, 2 s, 4 s and so on, for as long as
  each such report is served and leads to another. If the command is under 10 s old, the pause is at least
  2 s, plus the time from that command to the hub's latest one. A report that can't be an echo resets it, and
  one that's put down to a refused box doesn't count as that command's echo.
- If it then reports the same input again, and has reported every command of the last 90 s, the choice
  goes back to its last report that can't have been an echo. The route alone takes it there. That doesn't
  apply for 10 s after a box behind it is refused, since it may have followed that box and come back.

**The output**
- It can be chosen at any time, even with no bar connected. With the television off, neither that nor anything
  that the bar says about the sound sends a command. Nor does the bar's letting go, at any time.
- Choosing the bar wakes it and its hubs by the usual rules, even if I had turned it off, and gives it the sound.
  No input or route is sent unless that wakes something on the picture's way, so if the sound isn't acknowledged,
  it alone is repeated. One that's already up for the picture is only asked, for up to 10 s.
- With the speakers and a source chosen, the bar is told to let go after each choice of source or output, and again
  when it comes up or joins the wire, unless it's believed to be in standby. If that isn't acknowledged, it alone is
  repeated after 1 s, if it's still wanted. Taking the screen back from another box doesn't repeat it.
- Each of those choices also starts the bar's five times again. A choice of source is whatever starts the counts
  of answers again, so a box that's turned on and a hub that's stepped count too.
- A bar is left playing until it lets go, goes off, leaves the wire or I choose again.
- Taking the sound shows that the bar is on, as a claim does. With the bar chosen, one that comes up this way is
  given the source's sound. If it was being asked about its power, it only gets the route and the sound again five
  times, until the next choice or until it leaves the wire.
- A bar that has let go gets the volume keys again once it's given the sound or comes up again. A press that has
  waited over 1 s for the wire is dropped.

**Sleep**
- A device sleeps after 10 minutes out of use, with no press or claim. They run while the status is `watching` or
  `stalled`, go on from one to the other, and start again after `switching`. My source, the hubs on its way and
  anything behind a chosen hub are in use even if they're off. Sleeping sends only standbys.
- A device that woke by itself is left for 30 minutes, even if the viewer turns the television off. That includes a
  bar that comes out of standby by taking the sound with no press, until it has been given the sound.
- Turning off puts all others to sleep, furthest first. One that was starting then, or didn't acknowledge, is asked
  again, unless someone presses one of its buttons first. That's when it should be up, or is back on the wire, so one
  that's slower than expected can stay on. Nothing is sent for this more than 181 s after turning off.
- A device that was pressed, asked for the television or changed its input while it counted as on may be starting
  too, if it then says that it's off. So it's asked again when it should be up, or up to 10 s later if that's when
  it's heard.
- During a stall, a device may still be on the screen behind a hub on my source's way that hasn't been switched,
  with no hub in standby in front of that. So it's in use, if the hub:
  - was last seen on, or
  - was last seen in standby, but has been pressed, asked for the television, changed its input or said that it's
    turning on since it was last woken, or
  - is off the wire, never announces itself or isn't known to be on or off, and the route hasn't gone through.
- A bar that's off the sound path sleeps like any device, and so do its hubs and its sources. A bar in standby may
  be playing from when it's woken or shows any sign of starting, until it's next seen on.
- A bar that keeps its hubs awake from off the wire does the same for any box that's announced at its place. One
  that has just reported standby keeps nothing awake, even if that may be a late answer.
