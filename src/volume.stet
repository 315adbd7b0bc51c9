// Presses of the volume keys that are waiting for the wire.

import ./messages { Command, VolumeKey }
import ./rules
import ./tree { Tree }

// A key that's held can repeat faster than the wire carries it. Older presses are dropped, or the
// volume would go on rising after the viewer let go.
const press_lifetime = 1s

type Press { key: VolumeKey, at: MonotonicTime }

pub type Presses { waiting: Deque<Press> = Deque() }

pub fn Presses.new() -> Presses { Presses {} }

pub spec fn Presses.is_empty(self) -> Bool { @waiting.is_empty() }
pub spec fn Presses.count(self) -> Size { @waiting.size }

// The key of the oldest press that has waited no more than 1 s.
pub spec fn Presses.next_key(self, now: MonotonicTime) -> VolumeKey? {
  @waiting.items().first_where(press => now <= press.at + 1s)?.key
}

pub spec fn Presses.has_last(self, key: VolumeKey, now: MonotonicTime) -> Bool {
  @waiting.items().last() == Press { key, at: now }
}

pub fn Presses.add(edit self, key: VolumeKey, now: MonotonicTime) {
  claim @has_last(key, now)
  claim @next_key(now) == (old @next_key(now) else key)

  @drop_stale(now)
  @waiting.push_back(Press { key, at: now })
}

// Takes the oldest press, and addresses it to whatever is playing the sound now.
pub fn Presses.next_command(
  edit self,
  tree: Tree,
  is_television_on: Bool,
  now: MonotonicTime,
) -> Command? {
  claim if result is some(command) { command is :bar_volume(_) | :television_volume(_) }
  claim if result is not none { @count() < old @count() }
  claim if tree.has_no_twins() {
    result == rules.volume_command(old @next_key(now), tree, is_television_on)
  }

  claim if old @is_empty() { result is none and @is_empty() }

  @drop_stale(now)
  press = try @waiting.pop_front()
  if tree.sound_bar() is some(bar) and bar.power.belief is :awake { return :bar_volume(press.key) }
  if is_television_on { :television_volume(press.key) } else { none }
}

fn Presses.drop_stale(edit self, now: MonotonicTime) {
  claim @waiting.first()?.key == old @next_key(now) and @next_key(now) == old @next_key(now)
  claim @count() <= old @count()

  while @waiting.first() is some(press) and now - press.at > press_lifetime {
    invariant @next_key(now) == old @next_key(now)
    decreases @waiting.size

    _ = @waiting.pop_front()
  }
}
