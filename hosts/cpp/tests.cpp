// Tests the built library through its C++ class.
#include <cstdio>
#include <cstdlib>

#include "living_room.hpp"

using namespace living_room;
using namespace std::chrono_literals;

#define CHECK(condition)                                                        \
  do {                                                                          \
    if (!(condition)) {                                                         \
      std::fprintf(stderr, "%s:%d: failed: %s\n", __FILE__, __LINE__, #condition); \
      std::exit(1);                                                             \
    }                                                                           \
  } while (false)

static std::optional<director_Refusal> refusal(Director &director, const Event &event, Time now) {
  try {
    director.report(event, now);
    return std::nullopt;
  } catch (const Refused &refused) {
    return refused.reason;
  }
}

static void builds_the_tree() {
  Director director;
  CHECK(director.devices().empty());
  director.report(announced(8, 0x2100), 0s);
  director.report(announced(director_sound_bar, 0x2000), 0s);
  director.report(reported_power(8, director_PowerStatus_on), 1s);

  auto devices = director.devices();
  CHECK(devices.size() == 2 && devices[0].address == director_sound_bar);
  CHECK(devices[1].parent == 0x2000 && devices[1].power == director_Belief_awake);
}

static void refuses_nonsense() {
  Director director;
  CHECK(refusal(director, announced(200, 0x1000), 5s) == director_Refusal_bad_address);
  CHECK(refusal(director, announced(4, 0xFFFF), 5s) == director_Refusal_bad_place);
  CHECK(refusal(director, left(4), 5s) == director_Refusal_unknown_device);
  CHECK(!refusal(director, announced(4, 0x1000), 2s));
  CHECK(refusal(director, left(4), 1s) == director_Refusal_time_went_back);
}

int main() {
  builds_the_tree();
  refuses_nonsense();
  std::puts("The C++ tests passed.");
}
