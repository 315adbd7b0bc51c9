The viewer presses the console's button. It's behind the sound bar.
     0.0 s  television on
     0.1 s  television to input 2
     0.4 s  power on the sound bar
     3.4 s  power on the sound bar
     4.9 s  sound bar to input 1
     5.1 s  sound of 2100 to the sound bar
     6.5 s  toggle the console
    16.5 s  route 2100
The viewer turns it up, and plays for a while.
    30.0 s  sound bar volume up
   616.4 s  standby the streamer
The streamer wakes for an update, and grabs the screen.
  1231.0 s  television to input 2
  1231.1 s  sound bar to input 1
  1231.2 s  route 2100
  1231.3 s  sound of 2100 to the sound bar
  3031.0 s  standby the streamer
Someone turns the streamer on.
  3631.0 s  television to input 1
  3631.1 s  route 1000
  3631.4 s  sound of 1000 to the sound bar
  4231.3 s  standby the console
It's getting late, so the viewer chooses the speakers and turns it down.
  4830.0 s  television volume down
  4830.1 s  sound bar to let go of the sound
  5430.1 s  standby the sound bar
The sound is playing on the speakers.
The viewer chooses the sound bar again.
  6030.0 s  power on the sound bar
  6034.3 s  sound of 1000 to the sound bar
The sound is playing on the sound bar.
The viewer turns the television off.
  6090.0 s  television off
  6090.1 s  standby the console
  6090.2 s  standby the sound bar
  6090.3 s  standby the streamer
What the library has learned:
  1000 streamer
  2000 sound bar, answers in 0.2 s, wakes in 4.5 s
  2100 console, answers in 1.5 s, wakes in 10.0 s
