// Positions in the tree of HDMI connections.

// An HDMI physical address, with a hex digit for each cable on the way from the television. 0x2100
// is input 1 of whatever is plugged into the television's input 2. The digits after the last cable
// are 0.
pub type Place = u16 where is_place(it)

// The number of an HDMI input, from 1. The television's input 0 is its own tuner and apps.
pub type Input = u8 where it <= 15

pub const television: Place = 0

// A device gives this when it hasn't been able to read its own address.
const no_place = 0xFFFF

pub fn is_place(number: u16) -> Bool {
  claim result
    == (number != 0xFFFF
      and every cable in 1..4 { digit(number, cable) != 0 or digit(number, cable + 1) == 0 })

  number != no_place
    and (number / 0x1000 != 0 or number == 0)
    and (number / 0x100 % 16 != 0 or number % 0x100 == 0)
    and (number / 0x10 % 16 != 0 or number % 0x10 == 0)
}

// Returns the input that the `cable`th cable from the television is plugged into, or 0 if the place
// isn't that far out.
pub spec fn digit(place: u16, cable: Int) -> Int {
  match cable {
    1 => place / 0x1000
    2 => place / 0x100 % 16
    3 => place / 0x10 % 16
    else => place % 16
  }
}

spec fn shares_cable(hub: u16, source: u16, cable: Int) -> Bool {
  digit(hub, cable) == 0 or digit(hub, cable) == digit(source, cable)
}

// Each cable on the way to `hub` is also on the way to `source`.
pub spec fn is_on_the_way(hub: u16, source: u16) -> Bool {
  shares_cable(hub, source, 1)
    and shares_cable(hub, source, 2)
    and shares_cable(hub, source, 3)
    and shares_cable(hub, source, 4)
}

spec fn cable_count(place: u16) -> Int { [1, 2, 3, 4].count(cable => digit(place, cable) != 0) }

// The cable that's plugged into `input` of `hub` is on the way to `source`.
pub spec fn leads_to(hub: u16, input: u8, source: u16) -> Bool {
  cables = cable_count(hub)
  is_on_the_way(hub, source) and cables < 4 and input != 0 and input == digit(source, cables + 1)
}

// Returns how many consecutive numbers belong to this place and to those behind it.
fn span(place: Place) -> Int {
  if place == 0 { return 0x10000 }
  if place % 0x1000 == 0 { return 0x1000 }
  if place % 0x100 == 0 { return 0x100 }
  if place % 0x10 == 0 { 0x10 } else { 1 }
}

// Returns whether a signal from `source` passes through `hub`, or starts there.
pub fn carries(hub: Place, source: Place) -> Bool {
  claim result == is_on_the_way(hub, source)

  hub <= source < hub + span(hub)
}

// Returns whether choosing `choice` may put `source` on the screen. A hub shows any of its inputs.
pub fn may_show(choice: Place, source: Place) -> Bool {
  choice == source or (choice != television and carries(choice, source))
}

// Returns the input that `hub` has to select to get `source`, or none if that isn't behind it.
pub fn input_toward(hub: Place, source: Place) -> Input? {
  claim if result is some(input) { leads_to(hub, input, source) }
  claim (result is none) == (hub == source or not is_on_the_way(hub, source))

  if hub == source or not carries(hub, source) { return none }
  u8(Int(source) / (span(hub) / 16) % 16)
}

pub fn television_input(source: Place) -> Input { u8(source / 0x1000) }

// Returns the places from the television's input out to `source`, nearest first.
pub fn path_to(source: Place) -> List<Place> {
  claim every hub: Place {
    result.has(hub) == (hub != television and is_on_the_way(hub, source))
  }

  var path = List<Place>()
  if source != 0 { path.push(source / 0x1000 * 0x1000) }
  if source % 0x1000 != 0 { path.push(source / 0x100 * 0x100) }
  if source % 0x100 != 0 { path.push(source / 0x10 * 0x10) }
  if source % 0x10 != 0 { path.push(source) }
  path
}

// Returns the place that this one is plugged into. The television is its own parent.
pub fn parent(place: Place) -> Place {
  claim is_on_the_way(result, place) and cable_count(result) == max(cable_count(place) - 1, 0)

  path = path_to(place)
  path.get(path.size - 2) else television
}
