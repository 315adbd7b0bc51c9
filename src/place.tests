test is_place {
  0x0000 => true
  0x2100 => true
  0x1234 => true
  0x0100 => false
  0x1020 => false
  0x1204 => false
}

test input_toward {
  0x0000, 0x2100 => some(2)
  0x2000, 0x2130 => some(1)
  0x2130, 0x213F => some(15)
  0x2100, 0x2100 => none
  0x2100, 0x2000 => none
  0x1000, 0x2100 => none
}

test parent {
  0x0000 => 0x0000
  0x2000 => 0x0000
  0x2134 => 0x2130
}

expect path_to(television).is_empty()
expect path_to(0x2134) == [0x2000, 0x2100, 0x2130, 0x2134]

fn digits(place: Place) -> Text { Int(place).hex(4).trim_chars("0") }

test "a hub carries just the places whose digits begin with its own" {
  places = List
    .filled_by(0x3334, number => number)
    .filter(number => number.hex(4).bytes.all(digit => digit <= '3'))
    .filter_map(number => Place.of(number))
  expect places.size == 1 + 3 + 9 + 27 + 81

  for hub in places {
    for source in places {
      expect carries(hub, source) == digits(source).starts_with(digits(hub))
      expect path_to(source).has(hub) == (hub != television and carries(hub, source))
    }
  }
}
