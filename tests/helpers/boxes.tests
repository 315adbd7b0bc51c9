// The boxes that the tests plug in.

// A plain switch never announces itself, is always on, and obeys routes. The other hubs sleep, and
// only obey a switch that's addressed to them.
pub type Kind = source | sound_bar | switch | plain_switch

pub data Box { kind: Kind, address: u8, place: u16 }

// Most tests have these three. The console is behind the bar.
pub const streamer = Box { kind: :source, address: 4, place: 0x1000 }
pub const bar = Box { kind: :sound_bar, address: 5, place: 0x2000 }
pub const console = Box { kind: :source, address: 8, place: 0x2100 }

// Another source behind the bar.
pub const player = Box { kind: :source, address: 11, place: 0x2200 }

// Either kind of switch on the television's input 3, and two sources behind it.
pub const hub = Box { kind: :switch, address: 3, place: 0x3000 }
pub const plain_switch = Box { kind: :plain_switch, address: 0, place: 0x3000 }
pub const first = Box { kind: :source, address: 9, place: 0x3100 }
pub const second = Box { kind: :source, address: 10, place: 0x3200 }

// The same switch and sources, behind the bar in place of the player.
pub const inner_switch = hub.at(0x2200)
pub const inner_first = first.at(0x2210)
pub const inner_second = second.at(0x2220)

// For a tree in which the bar is behind a hub.
pub const hub_of_bar = hub.at(0x2000)
pub const bar_behind_hub = bar.at(0x2100)

// Returns this box, plugged in somewhere else.
pub fn Box.at(self, place: u16) -> Box { Box { ..self, place } }

// Returns the inputs that lead to this place, from the television's outward.
fn inputs_to(place: u16) -> List<u8> {
  [place / 0x1000, place / 0x100 % 16, place / 0x10 % 16, place % 16]
    .filter(digit => digit != 0)
    .map(digit => u8(digit))
}

pub fn is_at_or_behind(place: u16, other: u16) -> Bool {
  inputs_to(place).first_items(inputs_to(other).size) == inputs_to(other)
}

// Returns the input that this box has to be on to pass on the signal from `place`, if that's behind
// it.
pub fn Box.input_for(self, place: u16) -> u8? {
  if is_at_or_behind(place, @place) { inputs_to(place).get(inputs_to(@place).size) } else { none }
}

// Returns the place of whatever is plugged into this input of the box.
pub fn Box.behind(self, input: u8) -> u16 {
  @place + (u16(input) << (12 - 4 * inputs_to(@place).size))
}

pub fn Box.is_on_way_to(self, place: u16) -> Bool { is_at_or_behind(place, @place) }

// Which commands a hub reports back, and how much later.
pub data Echo { of_switches: Bool = false, of_routes: Bool = false, delay: Duration = 2s }
