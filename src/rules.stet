// The terms in which the library's main promises are claimed. Nothing here is ever built.

import ./messages { Command }
import ./place { Place, digit, is_on_the_way, leads_to }
import ./tree { Device, Tree }

// The device carries the picture from `source`, or the sound to the sound bar.
pub spec fn is_needed(device: Device, source: Place, tree: Tree) -> Bool {
  is_on_the_way(device.place, source) or any bar in tree.devices {
    bar.address == messages.sound_bar and is_on_the_way(device.place, bar.place)
  }
}

// The command is a step toward watching `source`.
pub spec fn brings_up(command: Command, source: Place, tree: Tree) -> Bool {
  match command {
    :television_on => true
    :show_input(input) => input == digit(source, 1)
    :ask_power(address) | :power_on(address) | :toggle_power(address) => {
      any device in tree.devices {
        device.address == address and is_needed(device, source, tree)
      }
    }
    :switch_input(switch) => any device in tree.devices {
      device.address == switch.address and leads_to(device.place, switch.input, source)
    }
    :route(to) | :send_sound(to) => to == source
    :television_off | :standby(_) | :bar_volume(_) | :television_volume(_) => false
  }
}

// The command makes sense if the viewer wants `choice`, or with none, wants the television off.
pub spec fn suits(command: Command, choice: Place?, tree: Tree) -> Bool {
  if command is :standby(_) | :bar_volume(_) | :television_volume(_) { return true }
  if choice is some(source) { brings_up(command, source, tree) } else { command is :television_off }
}

// The device with this address has no part in the picture from `source`, or in the sound.
pub spec fn is_spare(address: u8, source: Place, tree: Tree) -> Bool {
  every device in tree.devices {
    if device.address == address {
      not is_needed(device, source, tree)
        and (source == place.television or not is_on_the_way(source, device.place))
    }
  }
}
