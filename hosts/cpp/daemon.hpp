// A small test daemon, with a simulated wire and three simulated boxes. `run_for` is the loop that a
// real daemon needs too.
#pragma once

#include <cstdio>
#include <map>
#include <string>

#include "living_room.hpp"

namespace living_room __attribute__((visibility("hidden"))) {

using namespace std::chrono_literals;

constexpr uint8_t streamer = 4, console = 8;
constexpr uint16_t streamer_place = 0x1000, sound_bar_place = 0x2000, console_place = 0x2100;

class Daemon {
 public:
  Director director;
  bool is_printing = false;

  Daemon() {
    for (const auto &[address, box] : boxes_) report(announced(address, box.place, box.key));
  }

  void report(const Event &event) { director.report(event, now_); }

  // Returns the commands that were sent, apart from questions.
  std::vector<std::string> run_for(Time duration) {
    std::vector<std::string> sent;
    for (Time end = now_ + duration; now_ < end; now_ += 100ms) {
      while (!incoming_.empty() && incoming_.begin()->first <= now_) {
        report(incoming_.extract(incoming_.begin()).mapped());
      }
      auto command = director.next_command(now_);
      if (!command) continue;
      std::string line = send(*command);
      if (command->kind == director_Command_ask_power) continue;
      if (is_printing) std::printf("%8.1f s  %s\n", now_.count() / 1e6, line.c_str());
      sent.push_back(line);
    }
    return sent;
  }

  bool is_on(uint8_t address) const { return boxes_.at(address).on_from <= now_; }
  const std::string &name(uint8_t address) const { return boxes_.at(address).name; }

  void wake_for_update(uint8_t address) {
    Box &box = start(address);
    incoming_.emplace(box.on_from, claimed_screen(box.place));
  }

  void turn_on_by_hand(uint8_t address) {
    Box &box = start(address);
    incoming_.emplace(box.on_from, asked_for_television(address));
    incoming_.emplace(box.on_from, claimed_screen(box.place));
  }

  void turn_off_by_hand(uint8_t address) {
    boxes_.at(address).on_from = never;
    report(reported_power(address, director_PowerStatus_standby));
  }

 private:
  static constexpr Time never = Time::max();

  // Each box says that it's in standby until it has finished starting.
  struct Box {
    std::string name;
    uint16_t place;
    director_PowerKey key;
    Time reply_time, start_time, on_from = never;
  };

  Time now_{};
  std::multimap<Time, Event> incoming_;
  std::map<uint8_t, Box> boxes_ = {
      {streamer, {"streamer", streamer_place, director_PowerKey_discrete, 100ms, 1s}},
      {director_sound_bar, {"sound bar", sound_bar_place, director_PowerKey_discrete, 200ms, 4s}},
      {console, {"console", console_place, director_PowerKey_toggle, 1500ms, 8s}},
  };

  Box &start(uint8_t address) {
    Box &box = boxes_.at(address);
    if (box.on_from == never) box.on_from = now_ + box.start_time;
    return box;
  }

  static std::string hex(uint16_t place) {
    char digits[5];
    std::snprintf(digits, sizeof digits, "%04X", place);
    return digits;
  }

  // Acts a command out, and describes it. A real daemon would write a frame to the wire here.
  std::string send(const Command &command) {
    static const std::string keys[] = {"volume up", "volume down", "mute"};
    switch (command.kind) {
      case director_Command_television_on: return "television on";
      case director_Command_television_off: return "television off";
      case director_Command_show_input:
        return "television to input " + std::to_string(command.show_input);
      case director_Command_ask_power: {
        uint8_t address = command.ask_power;
        auto status = is_on(address) ? director_PowerStatus_on : director_PowerStatus_standby;
        incoming_.emplace(now_ + boxes_.at(address).reply_time, reported_power(address, status));
        return "ask the " + name(address);
      }
      case director_Command_power_on: return "power on the " + start(command.power_on).name;
      case director_Command_toggle_power: {
        Box &box = boxes_.at(command.toggle_power);
        box.on_from = box.on_from == never ? now_ + box.start_time : never;
        return "toggle the " + box.name;
      }
      case director_Command_standby:
        boxes_.at(command.standby).on_from = never;
        return "standby the " + name(command.standby);
      case director_Command_switch_input:
        return name(command.switch_input.address) + " to input " +
               std::to_string(command.switch_input.input);
      case director_Command_route: return "route " + hex(command.route);
      case director_Command_send_sound:
        return "sound of " + hex(command.send_sound) + " to the sound bar";
      case director_Command_bar_volume: return "sound bar " + keys[command.bar_volume];
      case director_Command_television_volume: return "television " + keys[command.television_volume];
      case director_Command_release_sound: return "sound bar to let go of the sound";
    }
    throw std::logic_error("the library has a command that this daemon doesn't know");
  }
};

}  // namespace living_room
