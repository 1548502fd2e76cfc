// This gives the warnings timestamps that are far closer together than a chip's ticks, as they can
// be after a correction.

import ../motion { Sample }
import ./reader { Gap }

const sound: Conditions = Conditions { has_bias: true }

fn rotation(time: Int, is_clipped: Bool) -> Event {
  :rotation(Sample { time, x: 0, y: 0, z: 0, is_clipped })
}

test "a sighting still has a warning if its first mishap has been crowded out" {
  var warnings = Warnings()
  for time in 1..5000 by 2 {
    warnings.add(:gap(Gap { since: time - 1, time, cause: :restart }), before: sound)
    warnings.add(rotation(time + 1, is_clipped: true), before: sound)
  }

  warnings.add(rotation(6000, is_clipped: false), before: sound)
  warnings.count_from(0, now: sound)
  expect warnings.current(sound) is some(:gap | :clipped)

  // As many as a chip can give in 0.5 s are all kept.
  for time in 4150..5000 {
    warnings.count_from(time, now: sound)
    expect warnings.current(sound) == if time % 2 == 0 { Warning.gap } else { :clipped }
  }
}
