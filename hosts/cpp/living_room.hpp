// The library as a C++ class. director.h, which the build writes, documents each type.
#pragma once

#include <chrono>
#include <cstdint>
#include <memory>
#include <optional>
#include <stdexcept>
#include <vector>

#include "director.h"

// The library's types are hidden from other shared objects, so what holds them has to be too.
namespace living_room __attribute__((visibility("hidden"))) {

using Time = std::chrono::microseconds;  // A reading of a monotonic clock.
using Event = director_Event;

// Thrown by a call that was refused, and so changed nothing.
struct Refused : std::runtime_error {
  explicit Refused(director_Refusal why) : std::runtime_error(describe(why)), reason(why) {}
  director_Refusal reason;

 private:
  static const char *describe(director_Refusal why) {
    switch (why) {
      case director_Refusal_bad_address: return "that isn't a device's logical address";
      case director_Refusal_bad_place: return "that isn't a device's physical address";
      case director_Refusal_unknown_device: return "that device hasn't announced itself";
      case director_Refusal_time_went_back: return "the time went backward";
    }
    return "the call was refused";
  }
};

inline Event announced(uint8_t address, uint16_t place,
                       director_PowerKey key = director_PowerKey_discrete) {
  return {.kind = director_Event_announced, .announced = {address, place, key}};
}
inline Event left(uint8_t address) { return {.kind = director_Event_left, .left = address}; }
inline Event reported_power(uint8_t address, director_PowerStatus status) {
  return {.kind = director_Event_reported_power, .reported_power = {address, status}};
}

// Use it from one thread at a time.
class Director {
 public:
  Director() { director_Director_new(&handle_); }
  ~Director() { director_drop_Director(&handle_); }
  Director(const Director &) = delete;
  Director &operator=(const Director &) = delete;

  void report(const Event &event, Time now) {
    auto result = director_Director_report(&handle_, &event, now.count());
    if (result.kind == director_NothingOrRefusal_failed) throw Refused(result.failed);
  }

  std::vector<director_DeviceSummary> devices() const {
    auto list = director_Director_devices(&handle_);
    std::unique_ptr<director_DeviceSummaryList, decltype(&director_drop_DeviceSummaryList)> owner(
        &list, director_drop_DeviceSummaryList);
    return {list.data, list.data + list.size};
  }

 private:
  director_Director handle_;
};

}  // namespace living_room
