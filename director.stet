// Decides which devices behind a television to wake, switch and put to sleep.
