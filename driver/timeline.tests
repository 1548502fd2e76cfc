type Wait = Int where 1 <= it <= 3
type Step = add(Wait, u8) | replace_latest(Wait, u8)
type Steps = List<Step> where it.size <= 20

test "a timeline is like the end of a plain list" (steps: Steps) {
  var timeline = Timeline<u8, 4>.new(), all = List<Timed<u8>>(), now = 0
  expect timeline.latest() is none and timeline.first_after(-1) is none
  for step in steps {
    match step {
      :add(wait, item) => {
        now += wait
        timeline.add(now, item)
        all.push(Timed { time: now, item })
      }
      :replace_latest(wait, item) => {
        now += wait
        timeline.replace_latest(now, item)
        _ = all.pop()
        all.push(Timed { time: now, item })
      }
    }

    expect timeline.latest() == all.last()
    for time in -1..=now {
      expect timeline.first_after(time) == all.last_items(4).first_where(entry => entry.time > time)
    }
  }
}
