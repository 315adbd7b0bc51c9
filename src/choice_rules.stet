// Which commands suit the viewer's latest choice. Nothing here is ever built.

import ./messages { Command, Output }
import ./place { Place, digit, is_on_the_way, leads_to }
import ./tree { Device, Tree }

// The device carries the picture from `source`, or the sound to a sound bar that's the output.
pub spec fn is_needed(device: Device, source: Place, output: Output, tree: Tree) -> Bool {
  is_on_the_way(device.place, source) or any bar in tree.devices {
    output is :bar and bar.address == messages.sound_bar and is_on_the_way(device.place, bar.place)
  }
}

// The command is a step toward watching `source`, with its sound on `output`.
pub spec fn brings_up(command: Command, source: Place, output: Output, tree: Tree) -> Bool {
  match command {
    :television_on => true
    :show_input(input) => input == digit(source, 1)
    :ask_power(address) | :power_on(address) | :toggle_power(address) => {
      any device in tree.devices {
        device.address == address and is_needed(device, source, output, tree)
      }
    }
    :switch_input(switch) => any device in tree.devices {
      device.address == switch.address and leads_to(device.place, switch.input, source)
    }
    :route(to) => to == source
    :send_sound(to) => to == source and output is :bar and tree.has(messages.sound_bar)
    :release_sound => output is :speakers and tree.has(messages.sound_bar)
    :television_off | :standby(_) | :bar_volume(_) | :television_volume(_) => false
  }
}

// The command makes sense if the viewer wants `choice`, or with none, wants the television off.
pub spec fn suits(command: Command, choice: Place?, output: Output, tree: Tree) -> Bool {
  if command is :standby(_) | :bar_volume(_) | :television_volume(_) { return true }
  if choice is some(source) {
    brings_up(command, source, output, tree)
  } else {
    command is :television_off
  }
}
