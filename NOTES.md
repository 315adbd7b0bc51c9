# Notes

## Open questions
None.

## Rules that must always hold
README.md's limits are the only exceptions.
1. Once I choose another source, no leftover command from my earlier choice is sent.
2. A power toggle is never repeated without checking the device's state, so my console isn't turned
   off by the button that should turn it on. An untimed console that I choose or press isn't toggled
   off, if it starts within 90 s.
3. Nothing on the current picture or sound path is put to sleep automatically.
4. One button brings up my source, and a box that's slow or silent doesn't stop the rest.
5. A box that wakes for an update doesn't turn on my television, keep my screen or wake any other
   device, even if it's the one that I chose last.
6. A box that I turn on gets its picture to my screen, whatever I chose last.
7. No box or hub that answers routes within 10 s keeps the wire busy for ever, chosen or not. Nor does the
   chosen box if it's slower, or a hub that reports the changes that it was told to make. A box doesn't lose
   its trust by answering a route.
8. A hub that I switch by hand stays where I put it, if it's on the way to my source or is itself my
   choice, whether or not it announces itself. However quickly I step through its inputs, it stays on the
   last one, and that source is brought up. Nothing more is sent to bring up an input that I've stepped past.
9. The volume keys change whatever is playing the sound, and that's never put to sleep automatically.
10. While I've chosen the speakers, the bar is never given the sound, and nothing is woken for it. Only I
    change the output.
11. Changing the output never costs me my picture, or turns the television on.
12. A source that has gone off, or never came up, doesn't keep devices that I'm not using awake all night.
13. When I turn my source on again, I get its picture, whatever has slept meanwhile.

## Other rules
**The tree**
- The library uses HDMI-CEC's addresses, runs as the television, and leaves the bytes of each frame to
  the daemon. Nothing that it learns survives a restart.
- A device is known by its place, and what was learned there is kept while it's off the wire. A choice
  made meanwhile counts for it too, if it's one of the last 14 to leave. But one that's announced with another
  address or power key than the last at that place has no wake or reply time. A hold on its toggles stays as it was.
- Logical address 5 is the sound bar. While it's the output, it's woken and used for every source. Another
  address that's announced at its place is ignored.
- The daemon says whether a device has only a toggle. A toggle is only ever used to wake, so such a
  device can't be woken unless it answers in standby.
- A place where nothing has announced itself can be chosen, and is switched to without being woken.

**Waking**
- Each device waits for the hubs in front of it: 15 s for a hub that hasn't been timed, and otherwise
  one and a half times its wake time plus at least 5 s. A hub that's later is switched when it turns up.
- One choice tries to wake a device three times. One with a "power on" key gets a fourth, which waits
  until it says that it's in standby. The questions stop after 90 s, or if that's later, 20 s after the
  hold on toggles below has ended. Holds that begin during the questions add at most 4 minutes to them.
- A device that comes back on the wire is asked for another 90 s. If it had come up or been given up on,
  it isn't woken.
- A question is repeated after twice the device's reply time, and at least 1 s. An answer that's more
  than 10 s late is taken for a new one. Learned times rise at once and fall slowly. A wake is timed from
  its first try, even if the device spends it off the wire.
- After a toggle, a press on the device or its request for the television, its toggles are held until it
  answers that it's on, or for 90 s. Once its wake has been timed, that's 20 s or twice its wake and reply
  times, whichever is longer. The fourth "power on" waits for that shorter hold, timed or not.
- A device that joins the wire takes on the latest hold of any that left, since it may be the same box.
  If it's back with both its addresses and has been timed, that's for no longer than its own hold.
- A device in use that goes off is left off until a source is brought up again, unless that's heard
  within 10 s of the viewer's choice. For the bar and its hubs, choosing the bar counts as both.
- When a device that may have been starting says "on", no report undoes that for 10 s after the last question before it.
  If it says that it's off meanwhile, and is in use, it's asked once no earlier answer can be on its way. It's off if it
  then says so, or is silent for 10 s, and that counts as heard at its earlier report. A bar that's on after all is
  told about the sound again.
- Any other device that says that it's off is believed at once. If it's in use and was asked in the last 10 s, it's
  asked for 10 s more. An "on" that may be a late answer to a question from before then is checked as above.
- A hub in use that has gone off or never came up, and last said "standby", is asked for 90 s after a press, a request
  for the television or a change of input. So is one that goes off within 10 s after those, since that may be older
  news. It isn't woken, and the status stays until it's up. A run of presses and requests, each within 90 s of the last,
  adds at most 4 minutes of questions. A chosen device only counts as a hub if it's the sound bar, has a connected
  device behind it or reports an input.
- An input or route that wasn't acknowledged is set again after 1 s. The sound doesn't wait for a route.

**Who gets the screen.** For any box that claims it, chosen or not, the first of these applies.
1. Its own button was pressed up to 90 s before or 10 s after, with no other choice since: it gets it.
   A later press doesn't count if the box has said in between that it's off.
2. It was woken or pressed in the last 90 s, for an earlier choice: it doesn't.
3. Devices are being turned on or off, or were in the last 10 s: it doesn't. For the chosen box, its own
   start doesn't count, but a route in the last 10 s does.
4. It also asked for the television in the last 10 s, and is trusted: it gets it.
5. Otherwise it's taken to be updating, and doesn't.

- A box that imitates a person exactly gets the screen until it's caught out, and the television stays on.
- A box that got the screen by 4 loses its trust if the viewer chooses something else within 30 s, or
  if it sleeps within 15 minutes with no key pressed. It regains it if the viewer chooses it within
  30 s of a refusal by 5.
- A box behind a chosen hub is judged as the chosen box is. If it gets the screen, it becomes the choice.
- A hub in use that's switched by hand is followed, unless 3 applies, it's taken to be answering a route, or it's
  following a box that was refused in the last 10 s. That includes an uninvited box that hasn't announced
  itself. A press of the hub's button in between doesn't end those 10 s, unless the hub has already followed that box.
  If the box claimed again after the hub was switched away, it has to have followed each of those claims.
- A chosen hub is in use too. Its change also isn't followed within 10 s after a route. One that isn't
  followed sends nothing.
- Once a hub's change has been followed, 3 doesn't apply to its later ones, and each is a new choice.
  That ends with any other choice, with turning off, or when the hub goes off or leaves the wire.
- A switch between the television and the source is in use even if it never announces itself. One that
  announces itself but doesn't answer is in use after its 90 s to wake, since it may be starting. One
  that's only in front of the sound bar is in use once it has come up, so a plain switch there never is.
  With the speakers chosen, the bar and its hubs are only in use for the picture.

**A box that answers routes**
- If a box that I didn't choose claims within 10 s after a route and is refused, only its first five such
  claims get a route. For later ones the inputs and the sound are set again with no route, also when a hub
  reports that it followed that box. The status gets to `watching` without it, and the box isn't put to
  sleep for this. A route that's due for another reason is still sent.
- The count is for each box, announced or not. It starts again at each choice, and at a claim from that
  box that comes over 10 s after any route.
- If the chosen box is turned on, and its claim may be an answer, the count only starts again with a
  press, and not while the screen is in doubt.
- The screen is in doubt if it was last won by a claim that may have been an answer, until there's another
  choice or 90 s pass with no route. Meanwhile, any claim with no press within 10 s after a route is refused.
- If a box on the way to my source is seen to come up by a claim that's past its first five, the route isn't
  repeated for that either.
- If a hub that's neither my choice nor on its way reports an input within 10 s after a route, that's an answer. It
  isn't followed, and is counted and undone as a box's is, in one count with that hub's own claims. Answers from a hub
  that's on the way but not in use are counted too, and so are reports of one of the television's own inputs.

**A hub that may be reporting what it was told**
- A hub that's followed gets the route, but isn't told to switch to the input that it has just reported,
  unless it may still be reporting a switch from the last 90 s.
- A report of an input that it was told in the last 90 s may be an echo, once for each command. It's
  followed, but after a pause. That's nothing at first, and then 1 s, 2 s, 4 s and so on, for as long as
  each such report is served and leads to another. A report that can't be an echo resets it. One that's
  put down to a refused box doesn't count as that command's echo.
- If that command is under 10 s old, the pause is at least 2 s, plus the time from that command to the
  hub's latest one.
- If it then reports the same input again, and has reported every command of the last 90 s, the choice
  goes back to its last report that can't have been an echo. The route alone takes it there. That doesn't
  apply for 10 s after a box behind it is refused, since it may have followed that box and come back.

**A claim from the chosen box**
- If it gets the screen, its hubs are checked, woken and set again, and so is the sound bar if that's the
  output. If not, it keeps the screen, and nothing is woken.
- A sound bar that isn't in front of it stays off if that was reported off, unless the box was off at
  the time or has been since. Dropping off the wire counts as off.
- One press brings it up once. If it has slept since, that press counts again only with a request for
  the television.
- It only overrules a slower box that was pressed before it.
- For 10 s after a route, a claim with no press is taken for an answer, so a box that's turned on just
  then wakes nothing. A slower answer that asks for the television can wake a hub.
- For 90 s after a route, unless it goes off, a claim may be an answer. Such a claim has no effect on
  trust, and if a second in a row gets the screen, everything but the route is sent.
- If it or one of its hubs seems to go off, the next claim isn't a second in a row. That's only so five times running,
  until there's another choice or one goes off with no route due or sent in 90 s. Rule 7 needs that of a box that says
  "standby" while it's played.
- If it goes off and then reports that it's on, with no press, its route waits up to 10 s for its claim.

**The output**
- It's the bar or the television's speakers. It begins as the bar, can be chosen at any time, even with no bar
  connected, and lasts through every source and turning off. With the television off, choosing it sends nothing.
- Choosing it drops waiting volume presses, but isn't a choice of source. Trust, counts of answers and a run of
  presses on a hub all stay.
- Choosing the bar wakes it and its hubs by the usual rules, even if I had turned it off, and gives it the sound.
  No input or route is sent unless that wakes something on the picture's way, so if the sound isn't acknowledged,
  it alone is repeated. One that's already up for the picture is only asked, for up to 10 s.
- With the speakers chosen, the bar and its hubs are only woken or asked for the picture. While a source is
  chosen, the bar is told to let go after each choice of source or output, and again when it comes up or joins
  the wire, unless it's believed to be in standby. If that isn't acknowledged, it alone is repeated after 1 s,
  if it's still wanted. Taking the screen back from another box doesn't repeat it.
- A choice of source is whatever starts the counts of answers again, so a box that's turned on and a hub that's
  switched by hand count too.

**What the bar says**
- Its report that it has taken the sound or let go is refused if no bar is connected. It never changes the
  source. With the television off, it sends nothing and leaves the output alone.
- Letting go sends nothing, and never changes the output.
- Taking the sound shows that it's on, as a claim does. With the bar chosen, one that comes up this way is given
  the source's sound.
- A bar that comes up this way while it's being asked about its power only gets the route and the sound again
  five times, until the next choice or until it leaves the wire. Rule 7 needs that of one that misreports its power.
- With the speakers chosen, taking it chooses the bar if its own button was pressed in the last 90 s, with no
  choice of output since. Otherwise it's told to let go, for the first five such reports since the last choice of
  source or output. After those it's left playing, until it lets go, goes off, leaves the wire or I choose again.

**Sleep and volume**
- A device sleeps after 10 minutes out of use, with no press or claim. One that woke by itself is left for
  30 minutes, even if the viewer turns the television off. Turning off puts all others to sleep, furthest
  first.
- A device that was starting then, or didn't acknowledge, is asked again, unless someone presses one of
  its buttons first. That's when it should be up, or is back on the wire, so one that's slower than
  expected can stay on. Nothing is sent for a shutdown more than 181 s after it.
- A device that was pressed, asked for the television or changed its input while it counted as on may be starting too, if
  it then says that it's off. So it's asked again when it should be up, or up to 10 s later if that's when it's heard.
- The 10 minutes run while the status is `watching` or `stalled`, and go on from one to the other. While it's
  `switching`, nothing sleeps and they start again. My source, the hubs on its way and anything behind a chosen hub
  are in use even if they're off. Sleeping sends only standbys, and leaves the choice and the status alone.
- While it's `stalled`, a device that may still be on the screen is in use too. That's any device, until the
  television has been put on its input. After that, it's one behind a hub on my source's way that hasn't been
  switched, with no hub in standby in front of that, if the hub:
  - was last seen on, or
  - was last seen in standby, but has been pressed, asked for the television, changed its input or said that it's
    turning on since it was last woken, or
  - is off the wire, never announces itself or isn't known to be on or off, and the route hasn't gone through.
- With the speakers and a source chosen, a bar that has been told to let go and isn't left playing is off the sound
  path, unless it's due to be told again. So is one that's in standby, with no sign of starting. It, its hubs and its
  sources then sleep like any device. One that comes out of standby by taking the sound, with no press, woke by
  itself. It's no longer left to update once it has been given the sound.
- Otherwise the sound bar and its hubs never sleep automatically. Nor do its sources while it may be playing one
  of them. A bar in standby may be, from when it's woken, is pressed, asks for the television or changes its
  input, until it's next seen on.
- A bar that leaves the wire while it's on and is the output keeps the hubs in front of it awake, and any box that's
  announced at its place. That lasts until it's back, the speakers are chosen or the television is next turned off. One
  that has just reported standby doesn't, even if that may be a late answer.
- With the speakers chosen and the television on, volume goes to the television, or to a bar that's left playing.
  Otherwise it goes to the bar if that's known to be on, and if not, to the television if that is. A bar that has
  said that it let go is passed over until it's given the sound, takes it or comes up again.
- The sound counts as playing wherever volume goes. A press that has waited over 1 s for the wire is dropped.
