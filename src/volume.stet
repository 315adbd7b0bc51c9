// Presses of the volume keys that are waiting for the wire.

import ./messages { Command, Playing, VolumeKey }
import ./sound_rules

// A key that's held can repeat faster than the wire carries it. Older presses are dropped, or the
// volume would go on rising after the viewer let go.
const press_lifetime = 1s

type Press { key: VolumeKey, at: MonotonicTime }

pub type Presses { waiting: Deque<Press> = Deque() }

pub fn Presses.new() -> Presses { Presses {} }

pub spec fn Presses.is_empty(self) -> Bool { @waiting.is_empty() }
pub spec fn Presses.count(self) -> Size { @waiting.size }

// The key of the oldest press that has waited no more than 1 s.
pub spec fn Presses.next_key(self, now: MonotonicTime) -> VolumeKey? {
  @waiting.items().first_where(press => now <= press.at + 1s)?.key
}

pub spec fn Presses.has_last(self, key: VolumeKey, now: MonotonicTime) -> Bool {
  @waiting.items().last() == Press { key, at: now }
}

pub fn Presses.add(edit self, key: VolumeKey, now: MonotonicTime) {
  claim @has_last(key, now)
  claim @next_key(now) == (old @next_key(now) else key)

  @drop_stale(now)
  @waiting.push_back(Press { key, at: now })
}

// Takes the oldest press, and addresses it to whatever is playing the sound now.
pub fn Presses.next_command(edit self, playing: Playing, now: MonotonicTime) -> Command? {
  claim if result is some(command) { command is :bar_volume(_) | :television_volume(_) }
  claim if result is not none { @count() < old @count() }
  claim result == sound_rules.volume_command(old @next_key(now), playing)
  claim if old @is_empty() { result is none and @is_empty() }

  @drop_stale(now)
  press = try @waiting.pop_front()
  match playing {
    :bar => :bar_volume(press.key)
    :speakers => :television_volume(press.key)
    :nowhere => none
  }
}

fn Presses.drop_stale(edit self, now: MonotonicTime) {
  claim @waiting.first()?.key == old @next_key(now) and @next_key(now) == old @next_key(now)
  claim @count() <= old @count()

  while @waiting.first() is some(press) and now - press.at > press_lifetime {
    invariant @next_key(now) == old @next_key(now)
    decreases @waiting.size

    _ = @waiting.pop_front()
  }
}
