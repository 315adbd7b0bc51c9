// Tests the built library through its C++ class.
#include <bit>
#include <cstdio>
#include <cstdlib>
#include <random>
#include <set>

#include "daemon.hpp"

using namespace living_room;
using namespace std::chrono_literals;

#define CHECK(condition)                                                        \
  do {                                                                          \
    if (!(condition)) {                                                         \
      std::fprintf(stderr, "%s:%d: failed: %s\n", __FILE__, __LINE__, #condition); \
      std::exit(1);                                                             \
    }                                                                           \
  } while (false)

static std::optional<director_Refusal> refusal(Director &director, const Event &event, Time now) {
  try {
    director.report(event, now);
    return std::nullopt;
  } catch (const Refused &refused) {
    return refused.reason;
  }
}

static void builds_the_tree() {
  Director director;
  CHECK(director.devices().empty());
  director.report(announced(8, 0x2100), 0s);
  director.report(announced(director_sound_bar, 0x2000), 0s);
  director.report(reported_power(8, director_PowerStatus_on), 1s);

  auto devices = director.devices();
  CHECK(devices.size() == 2 && devices[0].address == director_sound_bar);
  CHECK(devices[1].parent == 0x2000 && devices[1].power == director_Belief_awake);
}

static void refuses_nonsense() {
  Director director;
  CHECK(refusal(director, announced(200, 0x1000), 5s) == director_Refusal_bad_address);
  CHECK(refusal(director, announced(4, 0xFFFF), 5s) == director_Refusal_bad_place);
  CHECK(refusal(director, left(4), 5s) == director_Refusal_unknown_device);
  CHECK(refusal(director, bar_took_sound(), 5s) == director_Refusal_unknown_device);
  CHECK(!refusal(director, announced(4, 0x1000), 2s));
  CHECK(refusal(director, left(4), 1s) == director_Refusal_time_went_back);
}

static bool is_invalid(Director &director, const Event &event) {
  try {
    refusal(director, event, 0s);
    return false;
  } catch (const std::invalid_argument &) {
    return true;
  }
}

static void survives_an_unknown_power_status() {
  Director director;
  director.report(announced(8, 0x2100), 0s);
  CHECK(is_invalid(director, reported_power(8, 4)));
  CHECK(director.devices()[0].power == director_Belief_unknown);
}

static void survives_an_unknown_output() {
  Director director;
  CHECK(is_invalid(director, chose_output(2)));
  CHECK(director.output() == director_Output_bar && director.playing() == director_Playing_nowhere);
}

using Lines = std::vector<std::string>;

static void one_button_brings_up_the_console() {
  Daemon daemon;
  daemon.report(chose(console_place));
  CHECK(daemon.run_for(30s) ==
        (Lines{"television on", "television to input 2", "power on the sound bar",
               "power on the sound bar", "sound bar to input 1", "sound of 2100 to the sound bar",
               "toggle the console", "route 2100"}));
  CHECK(daemon.director.status().kind == director_Status_watching);

  auto console = daemon.director.devices()[2];
  CHECK(console.reply_time.is_some && Time(console.reply_time.value) == 1500ms);
  CHECK(console.wake_time.is_some && Time(console.wake_time.value) >= 8s);

  daemon.report(pressed_volume(director_VolumeKey_up));
  CHECK(daemon.run_for(1s) == Lines{"sound bar volume up"});
}

static void a_change_of_mind_leaves_the_console_asleep() {
  Daemon daemon;
  daemon.report(chose(console_place));
  daemon.run_for(2s);
  daemon.report(chose(streamer_place));
  daemon.run_for(1min);
  CHECK(!daemon.is_on(console) && daemon.is_on(streamer));
}

static void an_update_does_not_keep_the_screen() {
  Daemon daemon;
  daemon.report(chose(console_place));
  daemon.run_for(20min);
  daemon.wake_for_update(streamer);
  CHECK(daemon.run_for(1h) == (Lines{"television to input 2", "sound bar to input 1", "route 2100",
                                     "sound of 2100 to the sound bar", "standby the streamer"}));
  CHECK(daemon.is_on(console) && daemon.is_on(director_sound_bar));
}

static void the_output_follows_the_viewer_and_not_the_bar() {
  Daemon daemon;
  daemon.report(chose(streamer_place));
  daemon.run_for(2min);
  daemon.report(chose_output(director_Output_speakers));
  CHECK(daemon.run_for(1min) == Lines{"sound bar to let go of the sound"});
  daemon.report(bar_took_sound());
  CHECK(daemon.run_for(1min) == Lines{"sound bar to let go of the sound"});
  CHECK(daemon.director.output() == director_Output_speakers);
  CHECK(daemon.director.playing() == director_Playing_speakers);

  daemon.report(pressed_on(director_sound_bar));
  daemon.report(bar_took_sound());
  CHECK(daemon.run_for(1min) == Lines{"sound of 1000 to the sound bar"});
  CHECK(daemon.director.output() == director_Output_bar);
  CHECK(daemon.director.playing() == director_Playing_bar);

  daemon.report(bar_let_go());
  CHECK(daemon.director.playing() == director_Playing_speakers);
}

static void the_streamer_sleeps_while_the_console_is_off() {
  Daemon daemon;
  daemon.report(chose(streamer_place));
  daemon.run_for(2min);
  daemon.report(chose(console_place));
  daemon.run_for(4min);
  daemon.turn_off_by_hand(console);
  CHECK(daemon.run_for(8h) == Lines{"standby the streamer"});
  CHECK(daemon.director.status().kind == director_Status_stalled);

  daemon.turn_on_by_hand(console);
  daemon.run_for(1min);
  CHECK(daemon.director.status().kind == director_Status_watching && !daemon.is_on(streamer));
}

// A faulty device could announce itself at every place there is, and send anything at all.
static void survives_a_flood() {
  Director director;
  Time now{};
  for (int place = 0; place <= 0xFFFF; ++place) refusal(director, announced(1 + place % 14, place), now);
  CHECK(director.devices().size() == 14);

  std::mt19937 random(1);
  const uint16_t places[] = {0, 0x1000, 0x1100, 0x1110, 0x1111, 0x1200, 0x2000, 0x2100, 0x0101};
  Command last{};
  long sent = 0;
  for (int step = 0; step < 2'000'000; ++step) {
    now += 1ms * (random() % 1000 == 0 ? 700'000 : random() % 500);
    uint8_t address = random() % 16;
    uint16_t place = places[random() % std::size(places)];
    const Event events[] = {
        announced(address, place, random() % 2), left(address), asked_for_television(address),
        reported_power(address, random() % 4), claimed_screen(place), rerouted(place),
        pressed_on(address), undelivered(last), chose(place), turned_off(),
        pressed_volume(random() % 3), chose_output(random() % 2), bar_took_sound(), bar_let_go()};
    if (random() % 4 == 0) refusal(director, events[random() % std::size(events)], now);
    if (auto command = director.next_command(now)) {
      last = *command;
      ++sent;
      if (last.kind == director_Command_ask_power && random() % 2) {
        director.report(reported_power(last.ask_power, random() % 4), now);
      }
    }
  }
  CHECK(sent > 100'000);
}

// An event is a few bytes, and none of them may end the process.
static void survives_any_bytes() {
  Director director;
  std::mt19937 random(1);
  std::set<int> valid_kinds;
  for (int step = 0; step < 200'000; ++step) {
    uint8_t bytes[sizeof(Event)];
    for (uint8_t &byte : bytes) byte = random() % (random() % 8 == 0 ? 256 : 16);
    auto event = std::bit_cast<Event>(bytes);
    if (!is_invalid(director, event)) valid_kinds.insert(event.kind);
  }
  CHECK(valid_kinds.size() == director_Event_bar_let_go + 1);
}

static void survives_any_time() {
  Director director;
  for (Time impossible : {Time::min(), Time::max()}) {
    try {
      director.next_command(impossible);
      CHECK(false);
    } catch (const std::out_of_range &) {
    }
  }

  Time latest(int64_t{1} << 60);
  director.report(chose(0), latest);
  CHECK(director.next_command(latest).value().kind == director_Command_television_on);
}

int main() {
  builds_the_tree();
  refuses_nonsense();
  survives_an_unknown_power_status();
  survives_an_unknown_output();
  one_button_brings_up_the_console();
  a_change_of_mind_leaves_the_console_asleep();
  an_update_does_not_keep_the_screen();
  the_output_follows_the_viewer_and_not_the_bar();
  the_streamer_sleeps_while_the_console_is_off();
  survives_a_flood();
  survives_any_bytes();
  survives_any_time();
  std::puts("The C++ tests passed.");
}
