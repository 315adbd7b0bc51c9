// What the daemon and the library say to each other. The names in angle brackets are HDMI-CEC's.

import ./power { PowerStatus }

// The logical address of a device other than the television.
pub type Address = u8 where 1 <= it <= 14

// HDMI-CEC keeps this address for the audio system.
export const sound_bar: u8 = 5

// How long to leave the wire alone after a command wasn't acknowledged.
pub const retry_pause = 1s

// How a device is turned on: by a key that only turns it on, or by one that also turns it off.
pub type PowerKey = discrete | toggle

pub type VolumeKey = up | down | mute

// Where the viewer wants the sound: on the sound bar, or on the television's own speakers.
pub type Output = bar | speakers

// Where the sound really is, as far as anyone can tell. The volume keys go there.
pub type Playing = bar | speakers | nowhere

pub data Announcement { address: u8, place: u16, power_key: PowerKey }
pub data PowerReport { address: u8, status: PowerStatus }

// Something that the daemon saw. A u8 is a logical address and a u16 is a physical one, just as
// they came off the wire.
pub type Event =
  // <Report Physical Address>
  | announced(Announcement)
  // The device no longer acknowledges messages.
  | left(u8)
  // <Report Power Status>, whether or not it was asked for.
  | reported_power(PowerReport)
  // <Image View On> or <Text View On>. Don't turn the screen on for it.
  | asked_for_television(u8)
  // <Active Source>, with its physical address.
  | claimed_screen(u16)
  // <Routing Change>, with the physical address that a hub has switched to.
  | rerouted(u16)
  // Someone pressed a button on this device, or on its own remote or controller.
  | pressed_on(u8)
  // This command wasn't acknowledged. The library decides whether to send it again.
  | undelivered(Command)
  // The viewer chose the source at this physical address. 0 is the television's own tuner and apps.
  | chose(u16)
  // The viewer turned the television off.
  | turned_off
  // The viewer pressed a volume key.
  | pressed_volume(VolumeKey)
  // The viewer chose where the sound should play.
  | chose_output(Output)
  // <Set System Audio Mode> from the sound bar, with "on".
  | bar_took_sound
  // The same, with "off".
  | bar_let_go

pub data InputSwitch { address: u8, input: u8 }

// Something for the daemon to do at once. A u8 is a logical address, except in `show_input`.
pub type Command =
  // Turn the television's own screen on.
  | television_on
  | television_off
  // Show this HDMI input of the television, or with 0 its own tuner and apps.
  | show_input(u8)
  // <Give Device Power Status>
  | ask_power(u8)
  // The key "Power On Function".
  | power_on(u8)
  // The key "Power Toggle Function". Send it once, and never again by yourself.
  | toggle_power(u8)
  // <Standby>, to this device alone.
  | standby(u8)
  // The key "Select A/V Input Function".
  | switch_input(InputSwitch)
  // <Set Stream Path> to this physical address, or with 0 the television's own <Active Source>.
  | route(u16)
  // <System Audio Mode Request> to the sound bar, for the source at this physical address.
  | send_sound(u16)
  // A volume key, for the sound bar.
  | bar_volume(VolumeKey)
  // A volume key, for the television's own speakers.
  | television_volume(VolumeKey)
  // <System Audio Mode Request> with no address, which tells the sound bar to let go of the sound.
  | release_sound

// How far the viewer's choice has got.
pub type Status =
  | off
  | switching
  // Each known device between the source and the screen is on, and has been put on its input.
  | watching
  // The device at this physical address hasn't come up in time, or has gone off.
  | stalled(u16)

// Why a call was refused. A refused call changes nothing.
pub type Refusal =
  // A logical address isn't from 1 to 14.
  | bad_address
  // A physical address can't exist, or a device gave the television's as its own.
  | bad_place
  // No device has announced itself with that address, or there's no sound bar.
  | unknown_device
  // The time is earlier than an earlier call's.
  | time_went_back
