// Compares studio audio with a distant receiver's noisy copy of it. Push each stream's samples as
// they come, in chunks of any size, and take labeled intervals of the received audio.
part proofs/aircheck

import ./core/frames { Track, all_continue, frames_per_second }
import ./core/judge { Judge, has_feeds, memory_lasts }
import ./core/meter { Meter, SampleRate }
import ./core/rules { Entry, Setup, case_of }
import ./core/schedule { Outlook, Plan, Schedule, past_stays, warning_blocks }
import ./core/scores { block_frames, frames_of }
import ./core/silence { Listener }
import ./core/timeline { Label, Timeline }

pub type Interval = timeline.Interval
pub type Verdict = timeline.Verdict

// Start from `Settings.standard`, and change what you need.
pub data Settings {
  // The feed that should be on the air at first, counted from 0.
  expected_feed: Int = 0,
  // About how much later the audio comes in the received stream than in the feeds, with each
  // counted from its own first sample. It may be negative. It also places the studio's pauses while
  // a transmitter is dead from the start.
  delay_guess_ms: i32 = 0,
  // How far to search on either side, from 0 to `max_search_ms`. The search begins around the
  // guess, and moves with the delay, so this is also about the largest jump that can be followed.
  // Below about 5,000, other music in a feed's tempo can pass for that feed.
  search_ms: Int = 10_000,
  // A feed that's below this level, in dB from full scale, is pausing. From -100 to 0.
  pause_db: Int = -45,
  // The receiver is quiet below this level, until a feed or its tone has been heard in it and shows
  // how loud the program should be. From -100 to 0.
  silence_db: Int = -45,
  // A lapse is a stretch that's too noisy to judge. One that's no longer than this joins two
  // neighbors that are both silent, or both matching at the same delay. That can hide a dropout
  // that's too short to be dead air. From 0, which joins none, to `max_lapse_ms`.
  longest_lapse_ms: Int = 0,
}

// Time and memory grow with the range that's searched.
export const max_search_ms = 120_000

// A lapse may show this much later, while it waits to be joined.
export const max_lapse_ms = 5000

// Why a call was refused. A refused call changes nothing.
pub type Problem =
  // A sample rate isn't from 8,000 to 768,000.
  | bad_sample_rate
  // `search_ms` isn't from 0 to `max_search_ms`.
  | bad_search
  // A level isn't from -100 to 0.
  | bad_level
  | no_such_feed
  // `finish` has been called.
  | finished
  // A change's sample has already been pushed.
  | too_late
  // `longest_lapse_ms` isn't from 0 to `max_lapse_ms`.
  | bad_lapse

export fn Settings.standard() -> Settings { Settings {} }

const frame_ms = 1000 / frames_per_second

// Changes of loudness leave no pattern below these levels. A receiver may be turned far down, and
// a feed's own noise in a pause never reaches the receiver.
const received_floor_db = -90
const floor_below_pause_db = 10

// A comparer is only finishing inside `finish`.
type Stage = open | finishing | finished

// Compares one receiver with the studio's feeds.
pub type Comparer {
  received_meter: Meter,
  received: Track = Track.new(),
  feed_meters: List<Meter>,
  feeds: List<Track>,
  schedule: Schedule,
  judge: Judge,
  timeline: Timeline,
  stage: Stage = :open,
}
  claim @timeline.end <= @received_meter.sample_count
  // Once the audio is over, every received sample has a verdict.
  claim if @stage is :finished { @timeline.shown == @received_meter.sample_count }
  // No frame has been dropped that a verdict could still need, and each sample has its block's
  // label.
  claim @is_in_step()
  // Every verdict so far keeps the rules in core/rules.stet.
  claim @judge.is_true_to(@received, @feeds)
  // Each was judged by the schedule as it now stands, so no change has come too late to count.
  claim @keeps_plan()

// Each call that edits a comparer says what it leaves alone. `claim every method` would be shorter,
// but the C header lists such a claim as not proved, even when it is.

// The rates are in samples per second, and there's one in `feed_rates` for each feed.
export fn Comparer.new(received_rate: Int, feed_rates: [Int], settings: Settings) -> Comparer
    fails Problem {
  claim succeeds
    == (8000 <= received_rate <= 768_000
      and feed_rates.all(rate => 8000 <= rate <= 768_000)
      and 0 <= settings.expected_feed < feed_rates.size
      and 0 <= settings.search_ms <= 120_000
      and -100 <= settings.pause_db <= 0
      and -100 <= settings.silence_db <= 0
      and 0 <= settings.longest_lapse_ms <= 5000)

  claim if succeeds {
    result.feeds.size == feed_rates.size and result.stage is :open
  }

  claim if succeeds {
    result.timeline.taken == 0 and result.received_meter.sample_count == 0
  }

  claim if succeeds { result.is_set_up(received_rate, feed_rates, settings) }

  if not 0 <= settings.expected_feed < feed_rates.size { fail :no_such_feed }
  if not 0 <= settings.search_ms <= max_search_ms { fail :bad_search }
  if not (-100 <= settings.pause_db <= 0 and -100 <= settings.silence_db <= 0) { fail :bad_level }
  if not 0 <= settings.longest_lapse_ms <= max_lapse_ms { fail :bad_lapse }

  guess = Int(settings.delay_guess_ms) / frame_ms
  reach = settings.search_ms.ceil_div(frame_ms)
  listener = Listener.new(settings.pause_db, settings.silence_db)
  received_meter = new_meter(received_rate, received_floor_db)
  Comparer {
    received_meter,
    feed_meters: feed_rates.map(rate => new_meter(rate, settings.pause_db - floor_below_pause_db)),
    feeds: List.filled(feed_rates.size, Track.new()),
    schedule: Schedule.new(settings.expected_feed),
    judge: Judge.new(feed_rates.size, settings.expected_feed, guess, reach, listener),
    // This rounds up, since blocks differ by a sample if 200 ms isn't a whole number of them.
    timeline: Timeline.new((settings.longest_lapse_ms * received_rate).ceil_div(1000)),
  }
}

fn new_meter(rate: Int, floor_db: Int) -> Meter fails Problem {
  Meter.new(SampleRate.of(rate) else fail :bad_sample_rate, floor_db)
}

// Takes the receiver's next mono samples.
export fn Comparer.push_received(edit self, samples: [i16]) fails Problem {
  claim fails == (old @stage is not :open)
  claim if fails { identical(self, old self) }
  claim @continues(old self) and @stage == old @stage
  claim if succeeds { @received_count() == old @received_count() + samples.size }
  claim identical(@feed_meters, old @feed_meters)
  claim @timeline.taken == old @timeline.taken

  if @stage is not :open { fail :finished }
  @received_meter.push(samples, edit @received)
  proof memory_lasts(@judge, old @received, old @feeds, @received, @feeds)
  @judge_what_is_ready()
}

// Takes a feed's next mono samples.
export fn Comparer.push_feed(edit self, feed: Int, samples: [i16]) fails Problem {
  claim fails == (old @stage is not :open or not 0 <= feed < old @feeds.size)
  claim if fails { identical(self, old self) }
  claim @continues(old self) and @stage == old @stage
  claim @received_count() == old @received_count() and @timeline.taken == old @timeline.taken
  claim if succeeds { @has_fed_only(feed, samples.size, old self) }

  @check_feed(feed)
  @feed_meters[feed].push(samples, edit @feeds[feed])
  proof memory_lasts(@judge, old @received, old @feeds, @received, @feeds)
  @judge_what_is_ready()
}

// Says that a feed's next samples were lost, as when its connection is down. Judging waits for
// every feed, so call this as the time passes, and not only once the feed is back.
export fn Comparer.skip_feed(edit self, feed: Int, sample_count: u32) fails Problem {
  claim fails == (old @stage is not :open or not 0 <= feed < old @feeds.size)
  claim if fails { identical(self, old self) }
  claim @continues(old self) and @stage == old @stage
  claim @received_count() == old @received_count() and @timeline.taken == old @timeline.taken
  claim if succeeds { @has_fed_only(feed, sample_count, old self) }

  @check_feed(feed)
  @feed_meters[feed].skip(sample_count, edit @feeds[feed])
  proof memory_lasts(@judge, old @received, old @feeds, @received, @feeds)
  @judge_what_is_ready()
}

// Says which feed should be on the air from a received sample on, or that none should. That takes
// effect at the first multiple of 200 ms at or after the sample, and replaces any change that was
// given for the same moment. Changes may come in any order, until their sample has been pushed.
export fn Comparer.expect_from(edit self, sample: Int, feed: Int?) fails Problem {
  spec is_feed_known = if feed is some(index) { 0 <= index < old @feeds.size }
  claim if old @stage is not :open {
    fails :finished
  } else if not is_feed_known {
    fails :no_such_feed
  } else if sample < old @received_count() {
    fails :too_late
  } else {
    succeeds
  }

  claim if fails { identical(self, old self) }
  claim identical(self, Comparer { ..old self, schedule: @schedule })
  claim if succeeds {
    @schedule.plan.adds(old @schedule.plan, (5 * sample).ceil_div(@received_meter.rate), feed)
  }

  if @stage is not :open { fail :finished }
  if feed is some(index) { @check_feed(index) }
  if sample < @received_count() { fail :too_late }
  block = first_block_from(sample, @received_meter.rate)
  @schedule.change(block, feed.map(index => Size(index)))
  proof outlooks_stay(@judge.log, @schedule.plan, old @schedule.plan, block, feed)
}

const blocks_per_second = frames_per_second / block_frames

// The whole seconds are counted apart, since even the largest sample mustn't overflow.
fn first_block_from(sample: Int, rate: SampleRate) -> Size {
  require sample >= 0
  claim (result - 1) * rate < 5 * sample <= result * rate

  blocks_per_second * (sample / rate) + (blocks_per_second * (sample % rate)).ceil_div(rate)
}

// Says that all the streams are over, and judges the rest of the received audio.
export fn Comparer.finish(edit self) {
  claim @continues(old self) and @stage is :finished
  claim @received_count() == old @received_count() and @timeline.taken == old @timeline.taken

  if @stage is :open {
    @received_meter.finish(edit @received)
    for feed in 0..@feeds.size {
      invariant all_continue(@feeds, old @feeds) and @feed_meters.size == @feeds.size
      invariant every index, track in @feeds {
        track.is_over == (index < feed) and track.first <= max(0, @judge.first_kept)
      }

      @feed_meters[feed].finish(edit @feeds[feed])
    }
  }

  proof memory_lasts(@judge, old @received, old @feeds, @received, @feeds)
  @stage = :finishing
  while @timeline.end < @received_count() { @judge_block() }
  @timeline.show_lapse()
  @stage = :finished
}

// Hands out the next interval that has ended, if there is one. Each begins where the one before it
// ended, and after `finish` the last one ends with the last received sample.
export fn Comparer.next_interval(edit self) -> Interval? {
  claim @continues(old self) and @stage == old @stage
  claim @received_count() == old @received_count()
  claim if result is some(interval) {
    interval.start == old @timeline.taken
      and interval.start < interval.end <= @received_count()
      and interval.end == @timeline.taken
  } else {
    @timeline.taken == old @timeline.taken
      and (@stage is not :finished or @timeline.taken == @received_count())
  }

  // Each of its samples has the verdict of a block that keeps the rules on pauses, replays,
  // long quiets and wrong programs.
  claim if result is some(interval) { @bears_out(interval) }

  @timeline.take_next(@stage is :finished)
}

// Shows the newest interval as far as it has been judged, so that an alarm needn't wait for its
// end. `next_interval` hands it out later, with the same start and verdict. While a lapse may still
// be joined, this stays the interval before it.
export fn Comparer.latest_interval(self) -> Interval? {
  claim if result is some(interval) {
    interval.end == @timeline.shown
      and @timeline.end - @timeline.longest_lapse <= interval.end
      and every sample in interval.end..@timeline.end {
        interval.may_cover(@timeline.labels[sample])
      }
  } else {
    @timeline.taken == @timeline.end
  }

  // It keeps the same rules as those that are handed out.
  claim if result is some(interval) { @bears_out(interval) }

  @timeline.latest()
}

fn Comparer.received_count(self) -> Size { @received_meter.sample_count }

fn Comparer.check_feed(self, feed: Int) fails Problem {
  if @stage is not :open { fail :finished }
  if not 0 <= feed < @feeds.size { fail :no_such_feed }
}

// A block waits for all the audio and changes that could affect it, so the order of the calls
// doesn't matter.
fn Comparer.judge_what_is_ready(edit self) {
  claim identical(@feed_meters, old @feed_meters)
  claim @continues(old self) and @stage == old @stage
  claim @received_count() == old @received_count() and @timeline.taken == old @timeline.taken

  while @received.end() >= @judge.view().end
      and @feeds.all(feed => feed.end() >= @judge.feed_view().end) {
    may_change = @received.end() < frames_of(@judge.block + warning_blocks).start
    if may_change and @judge.needs_warning(@received, @feeds) { break }
    @judge_block()
  }
}

fn Comparer.judge_block(edit self) {
  proved require @judge.can_read(@received, @feeds)
  claim identical(@feed_meters, old @feed_meters)
  claim @continues(old self) and @stage == old @stage
  claim @received_count() == old @received_count() and @timeline.taken == old @timeline.taken

  end = min(@received_meter.start_of(frames_of(@judge.block).end), @received_count())
  if @schedule.is_first_change_near() and @judge.needs_warning(@received, @feeds) { @judge.warn() }
  outlook = @schedule.take_next()
  proof feeds_exist(outlook, @schedule.plan, @judge.block, @feeds.size)
  ruling = @judge.judge_next(outlook, @timeline.joinable_verdict(), @received, @feeds)
  delay_ms = ruling.shown_delay().map(delay => delay * frame_ms)
  @timeline.extend(
    end,
    ruling.verdict,
    delay_ms,
    outlook.expected(),
    ruling.joins_as,
    ruling.presence,
  )
  proof labels_grow(
    old @timeline.labels,
    old @judge.log,
    @timeline.labels,
    @judge.log,
    @received_meter.rate,
  )

  @received.forget_before(@judge.view().start)
  for edit feed in @feeds { feed.forget_before(@judge.first_kept) }
  proof memory_lasts(@judge, old @received, old @feeds, @received, @feeds)
}

// Whether each sample of an interval has the verdict of its block of 200 ms, and its delay within
// 40 ms, and that block keeps the rules in core/rules.stet on all the audio that has been pushed.
// The interval has to say what the caller's changes expect there, and the rules go by those too.
// A sample in a short lapse may have its neighbors' verdict instead, if its block joins as that.
spec fn Comparer.bears_out(self, interval: Interval) -> Bool {
  every sample in interval.start..interval.end {
    block = 5 * sample / @received_meter.rate
    0 <= block < @judge.log.size
      and (interval.has_label(label_of(@judge.log[block]))
        or (interval.may_cover(label_of(@judge.log[block]))
          and interval.joins(sample, @timeline.labels, @timeline.longest_lapse)))
      and interval.expected_feed == @schedule.plan.at(block)
      and @judge.log[block].outlook.is_true_to(@schedule.plan, block)
      and case_of(block, @judge.log, @judge.setup, @received, @feeds).keeps_rules()
  }
}

spec fn label_of(entry: Entry) -> Label {
  label = Label {
    verdict: entry.verdict,
    delay_ms: none,
    expected_feed: entry.expected(),
    joins_as: entry.joins_as,
    presence: entry.presence,
  }

  if entry.verdict is :matching | :other_feed(_) and entry.delay is some(delay) {
    Label { ..label, delay_ms: 20 * delay }
  } else {
    label
  }
}

// Whether the rules are those for the caller's settings.
spec fn Comparer.is_set_up(
  self,
  received_rate: Int,
  feed_rates: [Int],
  settings: Settings,
) -> Bool {
  @received_meter.rate == received_rate
    and @feed_meters.size == feed_rates.size
    and (every index, meter in @feed_meters { meter.rate == feed_rates[index] })
    and @timeline.longest_lapse == (settings.longest_lapse_ms * received_rate + 999) / 1000
    and @schedule.plan.first_feed == settings.expected_feed
    and (every block: Int { not @schedule.plan.changes.has(block) })
    and @judge.setup == Setup {
      expected: settings.expected_feed,
      guess: Int(settings.delay_guess_ms) / 20,
      reach: (settings.search_ms + 19) / 20,
      pause_db: settings.pause_db,
    }
}

// Whether this is a later state of a comparer. It has the same feeds, settings and changes, and its
// audio and verdicts have only been added to.
spec fn Comparer.continues(self, earlier: Comparer) -> Bool {
  @judge.setup == earlier.judge.setup
    and @timeline.longest_lapse == earlier.timeline.longest_lapse
    and identical(@schedule.plan, earlier.schedule.plan)
    and @received_meter.rate == earlier.received_meter.rate
    and @feed_meters.size == earlier.feed_meters.size
    and (every index, meter in @feed_meters { meter.rate == earlier.feed_meters[index].rate })
    and @received.continues(earlier.received)
    and all_continue(@feeds, earlier.feeds)
    and earlier.judge.log.is_prefix_of(@judge.log)
}

// Whether one feed is further on by so many samples, and the others are where they were.
spec fn Comparer.has_fed_only(self, feed: Int, count: Int, earlier: Comparer) -> Bool {
  @feed_meters.size == earlier.feed_meters.size and every index, meter in @feed_meters {
    meter.sample_count
      == earlier.feed_meters[index].sample_count + if index == feed { count } else { 0 }
  }
}
