// Plays one evening in a simulated living room, and prints the commands that the library gives.
#include "daemon.hpp"

using namespace living_room;

static void print_sound(const Director &director) {
  static const char *const places[] = {"on the sound bar", "on the speakers", "nowhere"};
  std::printf("The sound is playing %s.\n", places[director.playing()]);
}

int main() {
  Daemon daemon;
  daemon.is_printing = true;

  std::puts("The viewer presses the console's button. It's behind the sound bar.");
  daemon.report(chose(console_place));
  daemon.run_for(30s);

  std::puts("The viewer turns it up, and plays for a while.");
  daemon.report(pressed_volume(director_VolumeKey_up));
  daemon.run_for(20min);

  std::puts("The streamer wakes for an update, and grabs the screen.");
  daemon.wake_for_update(streamer);
  daemon.run_for(40min);

  std::puts("Someone turns the streamer on.");
  daemon.turn_on_by_hand(streamer);
  daemon.run_for(20min);

  std::puts("It's getting late, so the viewer chooses the speakers and turns it down.");
  daemon.report(chose_output(director_Output_speakers));
  daemon.report(pressed_volume(director_VolumeKey_down));
  daemon.run_for(20min);
  print_sound(daemon.director);

  std::puts("The viewer chooses the sound bar again.");
  daemon.report(chose_output(director_Output_bar));
  daemon.run_for(1min);
  print_sound(daemon.director);

  std::puts("The viewer turns the television off.");
  daemon.report(turned_off());
  daemon.run_for(1min);

  std::puts("What the library has learned:");
  for (const auto &device : daemon.director.devices()) {
    std::printf("  %04X %s", device.place, daemon.name(device.address).c_str());
    if (device.reply_time.is_some) std::printf(", answers in %.1f s", device.reply_time.value / 1e6);
    if (device.wake_time.is_some) std::printf(", wakes in %.1f s", device.wake_time.value / 1e6);
    std::puts("");
  }
}
