// Where the sound plays, and what choosing that can't do. Nothing here is ever built.

import ./messages { Playing }
import ./sound { Sound }
import ./tree { Tree }

pub spec fn is_bar_on(tree: Tree) -> Bool {
  any bar in tree.devices {
    bar.address == messages.sound_bar and bar.power.belief is :awake
  }
}

pub spec fn where_playing(sound: Sound, tree: Tree, is_television_on: Bool) -> Playing {
  if is_television_on and sound.output is :speakers {
    if sound.is_left_playing { :bar } else { :speakers }
  } else if is_bar_on(tree) and sound.grip is not :let_go {
    :bar
  } else if is_television_on {
    :speakers
  } else {
    :nowhere
  }
}
