# Notes

## Open questions
- **Which wire?** SPEC.md doesn't name it. The library assumes HDMI-CEC's addresses, runs as the
  television, and leaves the bytes of each frame to the daemon.
- **What shows that a person turned a box on?** SPEC.md doesn't say, and a box can send the very
  same messages for a person as for an update. The library believes a button press, and otherwise
  guesses from how the box asks and how its earlier requests turned out.

## Rules that must always hold
1. Once I choose another source, no leftover command from my earlier choice is sent.
2. A power toggle is never repeated without checking the device's state, so my console isn't turned
   off by the button that should turn it on.
3. Nothing on the current picture or sound path is put to sleep automatically.
4. One button brings up my source, and a box that's slow or silent doesn't stop the rest.
5. A box that wakes for an update doesn't turn on my television or keep my screen, and a box that I
   turn on gets both.
6. The volume keys change whatever is playing the sound.
