// The call that gives a change, and what the intervals say of it.
import /aircheck { Comparer, Interval, Settings }
import /sim/shortwave { recorded, with_hiss }
import /sim/studio { samples_in, silence }
import ./listening { drained, verdicts }
import ./scheduled { Studio, has_alarm, slots, studios }

test "a change is refused after the finish, or else for its feed, or else if it's too late" {
  var comparer = Comparer.new(8000, [8000, 8000, 8000], Settings {})
  expect comparer.expect_from(each(-1, Int.min_value()), 1) fails :too_late

  comparer.push_received(recorded(silence(10.0)))
  expect comparer.expect_from(79_999, 1) fails :too_late
  expect comparer.expect_from(79_999, none) fails :too_late
  expect comparer.expect_from(79_999, each(3, -1)) fails :no_such_feed
  expect comparer.expect_from(80_000, 1) succeeds
  expect comparer.expect_from(Int.max_value(), 2) succeeds

  comparer.push_received(recorded(silence(1.0)))
  comparer.finish()
  expect comparer.expect_from(79_999, 3) fails :finished
  expect comparer.expect_from(90_000, none) fails :finished
  expect slots(drained(edit comparer)) == [(0, some(0)), (80_000, some(1))]
}

// A change, and how many samples are pushed before it's given.
data Given { sample: Int, feed: Int?, pushed: Int = 0 }

// The feeds are all in, so each block is judged as soon as the receiver allows.
fn compare_giving(
  heard: [F64],
  day: [Studio],
  changes: [Given],
  settings: Settings = Settings {},
) -> List<Interval> {
  var comparer = Comparer.new(8000, day.map(_ => 8000), settings), done = 0
  for index, studio in day { comparer.push_feed(index, recorded(studio.sound)) }
  samples = recorded(with_hiss(heard, -55.0))
  for change in changes.sorted_by(change => change.pushed) {
    comparer.push_received(samples[done..change.pushed])
    comparer.expect_from(change.sample, change.feed)
    done = change.pushed
  }

  comparer.push_received(samples[done..])
  comparer.finish()
  drained(edit comparer)
}

test "a change waits for a multiple of 200 ms, where another can replace it or cancel it" {
  set_time_limit(120s)
  day = studios(1, [1.4, 1.4, 1.4], 70.0)
  heard = day[0].heard(0.0, 70.0)
  var changes: List<Given> = [Given { sample: 480_001, feed: 2 }]
  expect slots(compare_giving(heard, day, changes)) == [(0, some(0)), (481_600, some(2))]

  changes.push(Given { sample: 481_600, feed: 1 })
  expect slots(compare_giving(heard, day, changes)) == [(0, some(0)), (481_600, some(1))]

  changes.push(Given { sample: 481_600, feed: 0 })
  expect compare_giving(heard, day, changes) == compare_giving(heard, day, [])
}

test "two changes give the same intervals, the later one first or each at the last moment" {
  set_time_limit(120s)
  (day, at) = (studios(1, [1.4, 3.4, 1.4]), each(-4.0, 0.0, 4.0))
  heard = day[0].heard(0.0, 60.0 + at)
    + day[1].heard(60.0 + at, 120.0 + at)
    + day[2].heard(120.0 + at, 180.0)
  early = [Given { sample: 960_000, feed: 2 }, Given { sample: 480_000, feed: 1 }]
  expect compare_giving(heard, day, early)
    == compare_giving(heard, day, early.map(change => Given { ..change, pushed: change.sample }))
}

// Without the change, the pause before feed 1's first words is a wrong program too.
test "an early switch from a first feed that never spoke is no alarm, however late it's given" {
  var day = studios(each(1..3), [1.4, 1.4], 30.0)
  at = each(16.0, 18.0)
  day[0].idle(0.0, 30.0)
  day[1].idle(0.0, at)
  (heard, change) = (day[1].heard(0.0, 30.0), Given { sample: 160_000, feed: 1 })
  intervals = compare_giving(heard, day, [change])
  expect not has_alarm(intervals)
  expect compare_giving(heard, day, [Given { ..change, pushed: 160_000 }]) == intervals
  expect verdicts(compare_giving(heard, day, []), at - 3.0) == [:other_feed(1)]
}

type Sample = Int where 0 <= it <= 240_000
type Feed = Int where 0 <= it <= 1
data Planned { sample: Sample, feed: Feed? }

test "any schedule is kept to the sample, however early it's given" (
  seed: u8,
  planned: [Planned; 4],
) {
  set_time_limit(120s)
  (day, settings) = (studios(seed, [0.2, 0.4], 30.0), Settings { search_ms: 500 })
  heard = day[0].heard(0.0, 10.0) + silence(5.0) + day[1].heard(15.0, 23.0) + silence(7.0)
  changes = planned
    .map(each => Given { sample: each.sample, feed: each.feed.map(feed => Int(feed)) })
    .sorted_by(change => change.sample)
  intervals = compare_giving(heard, day, changes, settings)
  last_moment = changes.map(change => Given { ..change, pushed: change.sample })
  expect compare_giving(heard, day, last_moment, settings) == intervals

  for interval in intervals {
    for start in interval.start..interval.end by samples_in(0.2) {
      expected = if changes.last_where(change => change.sample <= start) is some(change) {
        change.feed
      } else {
        0
      }

      expect interval.expected_feed.map(feed => Int(feed)) == expected
    }

    if interval.expected_feed is none {
      expect interval.verdict is :other_feed(_)
        or (interval.verdict is :off_air and interval.delay_ms is none)
    } else {
      expect interval.verdict is not :off_air
    }
  }
}
