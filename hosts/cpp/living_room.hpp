// The library as a C++ class. director.h, which the build writes, documents each type.
#pragma once

#include <chrono>
#include <cstdint>
#include <memory>
#include <optional>
#include <stdexcept>
#include <vector>

#include "director.h"

// The library's types are hidden from other shared objects, so what holds them has to be too.
namespace living_room __attribute__((visibility("hidden"))) {

using Time = std::chrono::microseconds;  // A reading of a monotonic clock.
using Event = director_Event;
using Command = director_Command;

// Thrown by a call that was refused, and so changed nothing.
struct Refused : std::runtime_error {
  explicit Refused(director_Refusal why) : std::runtime_error(describe(why)), reason(why) {}
  director_Refusal reason;

 private:
  static const char *describe(director_Refusal why) {
    switch (why) {
      case director_Refusal_bad_address: return "that isn't a device's logical address";
      case director_Refusal_bad_place: return "that isn't a device's physical address";
      case director_Refusal_unknown_device: return "that device hasn't announced itself";
      case director_Refusal_time_went_back: return "the time went backward";
    }
    return "the call was refused";
  }
};

inline Event announced(uint8_t address, uint16_t place,
                       director_PowerKey key = director_PowerKey_discrete) {
  return {.kind = director_Event_announced, .announced = {address, place, key}};
}
inline Event left(uint8_t address) { return {.kind = director_Event_left, .left = address}; }
inline Event reported_power(uint8_t address, director_PowerStatus status) {
  return {.kind = director_Event_reported_power, .reported_power = {address, status}};
}
inline Event asked_for_television(uint8_t address) {
  return {.kind = director_Event_asked_for_television, .asked_for_television = address};
}
inline Event claimed_screen(uint16_t place) {
  return {.kind = director_Event_claimed_screen, .claimed_screen = place};
}
inline Event rerouted(uint16_t place) { return {.kind = director_Event_rerouted, .rerouted = place}; }
inline Event pressed_on(uint8_t address) {
  return {.kind = director_Event_pressed_on, .pressed_on = address};
}
inline Event undelivered(const Command &command) {
  return {.kind = director_Event_undelivered, .undelivered = command};
}
inline Event chose(uint16_t place) { return {.kind = director_Event_chose, .chose = place}; }
inline Event bare_event(decltype(Event::kind) kind) {
  Event event{};
  event.kind = kind;
  return event;
}
inline Event turned_off() { return bare_event(director_Event_turned_off); }
inline Event pressed_volume(director_VolumeKey key) {
  return {.kind = director_Event_pressed_volume, .pressed_volume = key};
}
inline Event chose_output(director_Output output) {
  return {.kind = director_Event_chose_output, .chose_output = output};
}
inline Event bar_took_sound() { return bare_event(director_Event_bar_took_sound); }
inline Event bar_let_go() { return bare_event(director_Event_bar_let_go); }

// Use it from one thread at a time.
class Director {
 public:
  Director() { director_Director_new(&handle_); }
  ~Director() { director_drop_Director(&handle_); }
  Director(const Director &) = delete;
  Director &operator=(const Director &) = delete;

  void report(const Event &event, Time now) {
    if (!is_well_formed(event)) throw std::invalid_argument("that kind or value doesn't exist");
    auto result = director_Director_report(&handle_, &event, micros(now));
    if (result.kind == director_NothingOrRefusal_failed) throw Refused(result.failed);
  }

  // Call this whenever the wire is free, and at least ten times a second. Send the command at once.
  std::optional<Command> next_command(Time now) {
    auto result = director_Director_next_command(&handle_, micros(now));
    if (result.kind == director_CommandOrNoneOrRefusal_failed) throw Refused(result.failed);
    return result.ok.is_some ? std::optional(result.ok.value) : std::nullopt;
  }

  director_Status status() const { return director_Director_status(&handle_); }

  director_Output output() const { return director_Director_output(&handle_); }

  // Mute the television's speakers unless the sound is playing on them.
  director_Playing playing() const { return director_Director_playing(&handle_); }

  std::vector<director_DeviceSummary> devices() const {
    auto list = director_Director_devices(&handle_);
    std::unique_ptr<director_DeviceSummaryList, decltype(&director_drop_DeviceSummaryList)> owner(
        &list, director_drop_DeviceSummaryList);
    return {list.data, list.data + list.size};
  }

 private:
  // The library stops the process at a byte that's none of its type's cases.
  static bool is_well_formed(const Event &event) {
    switch (event.kind) {
      case director_Event_announced: return event.announced.power_key <= director_PowerKey_toggle;
      case director_Event_reported_power:
        return event.reported_power.status <= director_PowerStatus_turning_off;
      case director_Event_undelivered: return is_well_formed(event.undelivered);
      case director_Event_pressed_volume: return event.pressed_volume <= director_VolumeKey_mute;
      case director_Event_chose_output: return event.chose_output <= director_Output_speakers;
      default: return event.kind <= director_Event_bar_let_go;
    }
  }

  static bool is_well_formed(const Command &command) {
    switch (command.kind) {
      case director_Command_bar_volume: return command.bar_volume <= director_VolumeKey_mute;
      case director_Command_television_volume:
        return command.television_volume <= director_VolumeKey_mute;
      default: return command.kind <= director_Command_release_sound;
    }
  }

  // The library stops the process at a time that's outside its range of some 36,000 years.
  static director_Duration micros(Time now) {
    constexpr Time limit(int64_t{1} << 60);
    if (now < -limit || now > limit) throw std::out_of_range("that isn't a clock's reading");
    return now.count();
  }

  director_Director handle_;
};

}  // namespace living_room
