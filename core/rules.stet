// The rules that each verdict is proved to keep. Nothing here is built or run. The numbers are
// written out, and not taken from the code that they judge: a frame is 20 ms, and a block is 10.
part proofs/crashes, proofs/rules, proofs/waiting

import ./frames { Span, Track, all_continue, count_lasts, frames_last }
import ./presence { Presence }
import ./replay { Step, Wait, step_of }
import ./schedule { Outlook }
import ./scores { Window, plain_score }
import ./silence { Quiet }
import ./timeline { Verdict }

// The caller's settings, with times in frames. `expected` is the feed that's expected at first.
pub spec data Setup { expected: Int, guess: Int, reach: Int, pause_db: Int }

// What became of one block.
pub spec data Entry {
  // What the schedule expected in it, and around it.
  outlook: Outlook,
  // The delays that were searched.
  delays: Span,
  // This is none if the receiver wasn't quiet.
  quiet: Quiet?,
  verdict: Verdict,
  // The delay at which a feed was heard.
  delay: Int?,
  // That feed, if it wasn't the expected one.
  rival: Int?,
  // Whether that feed fit the audio, and didn't merely share a pause with it.
  is_heard: Bool,
  // What a match rests on, or what's lost in a lapse that may be joined into one.
  presence: Presence,
  // Whether the block was dead air, but isn't reported as that.
  is_withheld: Bool,
  // The verdict that it may take from its neighbors, as part of a lapse.
  joins_as: Verdict?,
  timed: Timed,
  followed: Followed,
}

// The feed that the schedule expects in the block, if any.
pub spec fn Entry.expected(self) -> Int? { @outlook.feeds[55] }

pub spec fn Entry.is_off_air(self) -> Bool { @expected() is none }

// Whether there's a change within 5 s. `30..81` is the part of the outlook that's so near.
pub spec fn Entry.is_changeover(self) -> Bool {
  any index in 30..81 { @outlook.feeds[index] != @outlook.feeds[55] }
}

pub spec fn Entry.is_dead_air(self) -> Bool { @verdict is :silent or @is_withheld }

// A quiet of under 0.8 s is part of the sound around it.
pub spec fn Entry.has_sound(self) -> Bool {
  if @quiet is some(quiet) { quiet.stretch.end - quiet.stretch.start < 40 } else { true }
}

// A quiet of 2 s may have only 1.8 s of whole blocks in it.
pub spec fn Entry.is_long_quiet(self) -> Bool {
  @quiet is some(quiet) and quiet.stretch.end - quiet.stretch.start >= 90
}

// What a block adds to a doubt, and to a long quiet.
pub spec data Timed {
  // Its frames, less those in which the expected feed was a steady tone or was skipped.
  telling_count: Int,
  // Whether it's quiet, or is only the noise of the quiet before it.
  is_hushed: Bool,
  // Whether it's quiet, and the expected feed has sound for it at the latest searched delay.
  is_due: Bool,
  // Whether no switch could account for that sound going missing.
  is_owed: Bool,
}

// The block's step, and its quiet once the levels had been learned from it.
pub spec data Followed { step: Step, quiet: Quiet? }

// What the schedule and the verdicts so far have shown.
pub spec data Memory {
  // The feed that's expected, or that was until the transmitter went off the air.
  expected: Int,
  is_off_air: Bool = false,
  // The block in which the latest change took effect.
  changed_at: Int? = none,
  // The delay at which the expected feed was last heard.
  held: Int? = none,
  // The feed that was heard last, or else the expected one, and its delay then.
  on_air: Int,
  on_air_delay: Int? = none,
  // Whether there has been dead air since, even if it was withheld.
  is_dead: Bool = false,
}

// A sign-on forgets everything. From feed to feed, the new one only has a delay if it was heard
// last.
pub spec fn Memory.expecting(self, expected: Int?, block: Int) -> Memory {
  feed = expected else {
    if @is_off_air { return self }
    return Memory { ..self, is_off_air: true, changed_at: block, is_dead: false }
  }

  if @is_off_air {
    return Memory { expected: feed, changed_at: block, on_air: feed }
  }

  if feed == @expected { return self }
  on_air = if @on_air_delay is none { feed } else { @on_air }
  held = if on_air == feed { @on_air_delay } else { none }
  Memory { ..self, expected: feed, changed_at: block, held, on_air }
}

pub spec fn recall(log: [Entry], first_feed: Int) -> Memory {
  claim if result.on_air_delay is none { result.on_air == result.expected and result.held is none }

  last = log.last() else return Memory { expected: first_feed, on_air: first_feed }
  before = recall(log[..log.size - 1], first_feed).expecting(last.expected(), log.size - 1)
  if last.delay is none {
    return Memory { ..before, is_dead: before.is_dead or last.is_dead_air() }
  }

  on_air = last.rival else before.expected
  held = if on_air == before.expected { last.delay } else { before.held }
  Memory { ..before, held, on_air, on_air_delay: last.delay, is_dead: false }
}

pub spec fn wait_after(log: [Entry], reach: Int) -> Wait {
  claim 0 <= result.end <= 10 * log.size and result.length >= 0

  last = log.last() else return Wait {}
  wait_after(log[..log.size - 1], reach).after(last.followed.step, log.size - 1, reach)
}

// For how many blocks of sound in a row a feed has been heard.
pub spec fn heard_blocks(log: [Entry]) -> Int {
  claim result >= 0

  last = log.last() else return 0
  if not last.is_heard or last.is_off_air() { return 0 }
  heard_blocks(log[..log.size - 1]) + Int(last.has_sound())
}

// Whether a block has been labeled silent since a feed was last heard for 2 s in a row, or
// nothing was expected.
pub spec fn follows_alarm(log: [Entry]) -> Bool {
  last = log.last() else return false
  if last.is_off_air() { return false }
  heard_blocks(log) < 10 and (last.verdict is :silent or follows_alarm(log[..log.size - 1]))
}

// The frames of sound that have matched no feed, since one was last heard for 2 s in a row, or a
// block was labeled silent. Dead air that's withheld isn't labeled so. After an alarm, a long quiet
// also starts them again, if they haven't come to 2 s. There are none off the air.
pub spec fn unmatched_frames(log: [Entry]) -> Int {
  last = log.last() else return 0
  if heard_blocks(log) >= 10 or last.verdict is :silent or last.is_off_air() { return 0 }
  before = unmatched_frames(log[..log.size - 1])
  if follows_alarm(log) and last.is_long_quiet() and before < 100 { return 0 }
  before + if last.has_sound() and not last.is_heard { last.timed.telling_count } else { 0 }
}

// How many blocks of faint sound have matched since the expected feed's own sound was last heard,
// or nothing was expected.
pub spec fn faint_blocks(log: [Entry]) -> Int {
  last = log.last() else return 0
  if last.presence is :heard or last.is_off_air() { return 0 }
  faint_blocks(log[..log.size - 1]) + Int(last.verdict is :matching and last.presence is :faint)
}

// The first block of the quiet that the log ends in.
pub spec fn quiet_start(log: [Entry]) -> Int {
  claim 0 <= result <= log.size

  last = log.last() else return 0
  if last.timed.is_hushed { quiet_start(log[..log.size - 1]) } else { log.size }
}

// For how many of its blocks sound has been missing that can't have arrived before it at any delay.
pub spec fn missed_blocks(log: [Entry], reach: Int) -> Int {
  claim result >= 0

  last = log.last() else return 0
  if not last.timed.is_hushed { return 0 }
  before = missed_blocks(log[..log.size - 1], reach)
  if ends_in_miss(log, reach) or before > 0 { before + 1 } else { 0 }
}

// Whether such sound is missing from the last block.
pub spec fn ends_in_miss(log: [Entry], reach: Int) -> Bool {
  last = log.last() else return false
  start = quiet_start(log)
  last.timed.is_due
    and last.timed.is_owed
    and (start == 0 or 10 * (log.size - 1 - start) >= 2 * reach)
}

// Whether some has been missing from the quiet since the last changeover.
pub spec fn misses_feed(log: [Entry], reach: Int) -> Bool {
  last = log.last() else return false
  last.timed.is_hushed
    and not last.is_changeover()
    and (ends_in_miss(log, reach) or misses_feed(log[..log.size - 1], reach))
}

// Whether that's 20 s more than a jump could account for.
pub spec fn is_long_missed(log: [Entry], reach: Int) -> Bool {
  10 * missed_blocks(log, reach) >= 1000 + reach
}

// Whether, before then, dead air was found in the quiet, or a feed was heard after its first 20 s.
pub spec fn is_explained(log: [Entry], reach: Int) -> Bool {
  last = log.last() else return false
  before = log[..log.size - 1]
  explains = last.is_dead_air() or (last.is_heard and before.size - quiet_start(before) >= 100)
  last.timed.is_hushed
    and (is_explained(before, reach) or (explains and not is_long_missed(before, reach)))
}

// A block's entry, with those of all the blocks before it, and the audio that it's judged by.
pub spec data Case {
  past: List<Entry>,
  entry: Entry,
  setup: Setup,
  received: Track,
  feeds: List<Track>,
}

pub spec fn Case.keeps_rules(self) -> Bool {
  opaque

  @has_fair_verdict()
    and @has_true_step()
    and @is_truly_timed()
    and @joins_fairly()
    and @notes_lost_sound()
}

pub spec fn Case.has_fair_verdict(self) -> Bool {
  opaque

  @is_searched()
    and @is_settled()
    and @spares_pauses()
    and @spares_replays()
    and @stops_waiting()
    and @waits_only_in_doubt()
    and @keeps_alarms_through_crashes()
    and @reports_a_lasting_quiet()
    and @keeps_alarms_through_pauses()
    and @matches_only_with_cause()
    and @names_only_a_clear_winner()
    and @keeps_the_schedule()
    and @spares_a_changeover()
    and @names_only_by_sound()
}

// The block's first frame.
pub spec fn Case.first(self) -> Int { 10 * @past.size }

pub spec fn Case.memory(self) -> Memory {
  recall(@past, @setup.expected).expecting(@entry.expected(), @past.size)
}

pub spec fn Case.expected(self) -> Int { @memory().expected }

// The middle of the search. It's the caller's guess until an expected feed has been heard.
pub spec fn Case.guess(self) -> Int { @entry.delays.start + @setup.reach }

// Whether the schedule may excuse a quiet that would otherwise be dead air.
pub spec fn Case.may_be_excused(self) -> Bool { @entry.is_off_air() or @entry.is_changeover() }

pub spec fn Case.feed(self, index: Int) -> Track { @feeds.get(index) else @received }

// The expected feed's last delay, or else the wrong feed's, or else the guess.
pub spec fn Case.likely_delay(self) -> Int {
  @memory().held else @memory().on_air_delay else @guess()
}

pub spec fn Case.is_in_doubt(self) -> Bool { unmatched_frames(@past) >= 500 }

// For how many frames the receiver had been quiet when the block began.
pub spec fn Case.quiet_frames(self) -> Int { @first() - 10 * quiet_start(@past) }

// Whether it has stayed quiet for 20 s past the latest searched time at which the studio's sound
// could have arrived.
pub spec fn Case.is_overdue(self) -> Bool {
  missed_blocks(@past, @setup.reach) > 0
    and any block in quiet_start(@past)..@past.size - 99 { @past[block].timed.is_due }
}

// Whether the quiet has lasted 20 s after a wrong feed, or is overdue before any feed is heard, or
// has gone unexplained for longer still after the expected feed.
pub spec fn Case.is_lasting(self) -> Bool {
  if @memory().on_air != @expected() {
    @quiet_frames() >= 1000
  } else if @memory().held is none {
    @is_overdue()
  } else {
    is_long_missed(@past, @setup.reach) and not is_explained(@past, @setup.reach)
  }
}

// The delays at which a lasting quiet may be a pause in the expected feed.
pub spec fn Case.lasting_delays(self) -> Span {
  if @is_overdue() and misses_feed(@past, @setup.reach) {
    Span { start: @likely_delay(), end: @likely_delay() + 1 }
  } else {
    @entry.delays
  }
}

// The search is as wide as the caller asked, and has the delays last heard in it. It begins around
// the guess, and only moves once the expected feed has matched at a delay.
pub spec fn Case.is_searched(self) -> Bool {
  0 <= @expected() < @feeds.size
    and 0 <= @memory().on_air < @feeds.size
    and @setup.reach >= 0
    and @entry.delays.end - @entry.delays.start == 2 * @setup.reach + 1
    and (if @memory().on_air_delay is some(delay) {
      @entry.delays.start <= delay < @entry.delays.end
    })
    and (if @memory().held is some(held) { @entry.delays.start <= held < @entry.delays.end })
    and if @past.last() is some(last) {
      @entry.delays == last.delays or (last.verdict is :matching and last.delay is not none)
    } else {
      @entry.delays.start == @setup.guess - @setup.reach
    }
}

// No verdict is given until all the audio within 6 s of the block has come, at every delay.
pub spec fn Case.is_settled(self) -> Bool {
  (if @entry.quiet is some(quiet) { quiet.block.start == @first() })
    and @received.is_settled(@first() + 300)
    and every feed in @feeds { feed.is_settled(@first() + 300 - @entry.delays.start) }
}

// Dead air is no pause in the expected feed. Unless the quiet is a lasting one, it's no pause in a
// wrong feed that's on the air either.
pub spec fn Case.spares_pauses(self) -> Bool {
  if not @entry.is_dead_air() { return true }
  if @is_lasting() {
    return @is_no_pause_in(@feed(@expected()), @likely_delay(), @lasting_delays())
  }

  @is_no_pause_in(@feed(@expected()), @memory().held, @entry.delays)
    and @is_no_pause_in(@feed(@memory().on_air), @memory().on_air_delay, @entry.delays)
}

pub spec fn Case.is_no_pause_in(self, feed: Track, held: Int?, delays: Span) -> Bool {
  (first, pause_db) = (@first(), @setup.pause_db)
  likely = held else @guess()
  quiet = @entry.quiet else return false

  // At the delay last heard, or else the guess, the block touches no 0.8 s without sound.
  touches_no_pause = every start in first - likely - 39..first - likely + 10 {
    feed.has_sound(start, start + 40, pause_db)
  }

  // Until a delay is known, it touches no pause of 2 s at any delay.
  touches_no_long_pause = every start in first - (delays.end - 1) - 99..first - delays.start + 10 {
    not feed.is_pause(start, start + 100, pause_db)
  }

  // And there's no delay at which the receiver's quiet could be the feed's.
  has_lost_sound = every delay in delays.start..delays.end {
    if held is none or feed.is_within(first - delay) {
      feed.has_sound(quiet.stretch.start - delay, quiet.stretch.end - delay, pause_db)
    }
  }

  quiet.stretch.end - quiet.stretch.start >= 100
    and touches_no_pause
    and (held is not none or touches_no_long_pause)
    and has_lost_sound
}

// Dead air isn't a pause that one jump, no larger than the search's reach, may be playing again.
// That's not asked of a lasting quiet.
pub spec fn Case.spares_replays(self) -> Bool {
  opaque

  if not @entry.is_dead_air() or @is_lasting() { return true }
  quiet = @entry.quiet else return false
  (first, delays, feed) = (@first(), @entry.delays, @feed(@memory().on_air))
  held = @memory().on_air_delay else {
    // With no delay to go by, the block touches no pause that would fill its quiet if played twice.
    length = max((quiet.stretch.end - quiet.stretch.start - 30) / 2, 40)
    return every start in first - delays.end - length + 2..first - delays.start + 10 {
      not feed.is_pause(start, start + length, @setup.pause_db)
    }
  }

  // Nor can a jump have landed in another pause, even past the end of the search. That's not asked
  // within dead air, or if the feed scores better than noise at its old delay in the next 6 s.
  rest = max(quiet.stretch.start, wait_after(@past, @setup.reach).end)
  has_lost_sound = every delay in delays.start..max(delays.end, held + @setup.reach + 1) {
    if feed.is_within(first - delay) {
      feed.has_sound(rest - delay, quiet.stretch.end - delay, @setup.pause_db)
    }
  }

  comes_back = any delay in max(held - 2, delays.start)..min(held + 3, delays.end) {
    plain_score(@received, feed, @past.size, :ahead, delay) >= 27
  }

  not is_in_replay(@past, @setup.reach, false)
    and (has_lost_sound or @memory().is_dead or comes_back)
}

// The sparing ends. Once the quiet has outlasted any replay, and the expected feed has 0.4 s more
// sound than the rest of that quiet at every delay, it's dead air unless a feed is heard in it.
pub spec fn Case.stops_waiting(self) -> Bool {
  opaque

  quiet = @entry.quiet else return true
  held = @memory().held else return true
  (first, delays, feed) = (@first(), @entry.delays, @feed(@expected()))
  has_lost_sound = every delay in delays.start..max(delays.end, held + @setup.reach + 1) {
    if feed.is_within(first - delay) {
      feed.sound_count(first - delay, quiet.stretch.end - delay, quiet.audible_db)
        >= quiet.loud_count + 20
    }
  }

  is_due = @memory().on_air == @expected()
    and quiet.stretch.end - quiet.stretch.start >= 100
    and not feed.touches_pause(first - held, first - held + 10, quiet.audible_db)
    and has_lost_sound
    and not is_in_replay(@past, @setup.reach, true)
  not is_due or @may_be_excused() or @entry.is_dead_air() or @entry.delay is not none
}

// In doubt, nothing is silent in the first 20 s of a quiet, or in a quiet that ends within 0.6 s of
// those. No other dead air is withheld.
pub spec fn Case.waits_only_in_doubt(self) -> Bool {
  opaque

  if not @entry.is_dead_air() { return true }
  quiet = @entry.quiet else return false
  is_early = @quiet_frames() < 1000 or @quiet_frames() + quiet.stretch.end - @first() <= 1030
  if @is_in_doubt() and is_early { @entry.verdict is :too_noisy } else { @entry.verdict is :silent }
}

// Once dead air has been reported, none is withheld while the receiver has nothing but crashes.
pub spec fn Case.keeps_alarms_through_crashes(self) -> Bool {
  opaque

  every alarm in 0..@past.size {
    if has_only_crashes_since(@past, alarm) { not @entry.is_withheld }
  }
}

// Whether a block was silent, and since then a feed has always been expected, none has been heard
// for 2 s in a row, and no 2 s have passed without some of a long quiet.
pub spec fn has_only_crashes_since(log: [Entry], alarm: Int) -> Bool {
  0 <= alarm < log.size
    and log[alarm].verdict is :silent
    and (every block in alarm..log.size { not log[block].is_off_air() })
    and (every end in alarm + 1..=log.size { heard_blocks(log[..end]) < 10 })
    and every start in alarm + 1..log.size - 9 {
      any block in start..start + 10 { log[block].is_long_quiet() }
    }
}

// A lasting quiet is dead air where the expected feed has 0.4 s more sound than the rest of it, and
// isn't pausing, unless a feed is heard in it.
pub spec fn Case.reports_a_lasting_quiet(self) -> Bool {
  opaque

  quiet = @entry.quiet else return true
  (first, likely, feed) = (@first(), @likely_delay(), @feed(@expected()))
  has_lost_sound = every delay in @lasting_delays().start..@lasting_delays().end {
    if feed.is_within(first - delay) {
      feed.sound_count(first - delay, quiet.stretch.end - delay, quiet.audible_db)
        >= quiet.loud_count + 20
    }
  }

  is_due = @is_lasting()
    and quiet.stretch.end - quiet.stretch.start >= 100
    and not feed.touches_pause(first - likely, first - likely + 10, quiet.audible_db)
    and has_lost_sound
  not is_due or @may_be_excused() or @entry.is_dead_air() or @entry.is_heard
}

// After dead air, a wrong program or a lasting quiet, it takes the expected feed's sound to match:
// the feed is heard, and at that delay the block touches no pause.
pub spec fn Case.keeps_alarms_through_pauses(self) -> Bool {
  opaque

  if @entry.verdict is :matching
      and (@memory().is_dead or @memory().on_air != @expected() or @is_lasting()) {
    @entry.is_heard
      and @entry.delay is some(delay)
      and @entry.delays.start <= delay
      and not @feed(@expected())
        .touches_pause(@first() - delay, @first() - delay + 10, @setup.pause_db)
  }
}

// A block only matches if the expected feed is heard or really pauses, or as one of 10 s of faint
// sound. In doubt, neither a pause nor faint sound matches without a second of quiet.
pub spec fn Case.matches_only_with_cause(self) -> Bool {
  opaque

  if @entry.verdict is not :matching { return @entry.presence is not :heard }
  (delay, feed, pause_db) = (@entry.delay else @guess(), @feed(@expected()), @setup.pause_db)
  sent = @first() - delay
  is_pause = feed.touches_pause(sent, sent + 10, pause_db)
    and feed.sound_count(sent, sent + 10, pause_db) <= 3
  is_faint = @entry.presence is :faint
  is_quiet = @entry.quiet is some(quiet) and quiet.stretch.end - quiet.stretch.start >= 50
  @entry.delays.start <= delay
    and (@entry.presence is :pause) == is_pause
    and (@entry.is_heard or is_pause or is_faint)
    and (if is_faint { faint_blocks(@past) < 50 })
    and if @is_in_doubt() and (is_pause or is_faint) { is_quiet }
}

// Whether the next block begins within a second playing of a pause in the log. That lasts as long
// as the pause did, or for `reach` frames if that's less.
pub spec fn is_in_replay(log: [Entry], reach: Int, allows_static: Bool) -> Bool {
  any from in 0..log.size {
    any to in from + 1..=log.size {
      is_last_lull(log, from, to, allows_static)
        and 10 * (log.size - to) < min(10 * (to - from), reach)
    }
  }
}

// Whether the receiver shared a pause for the blocks from `from` up to `to`, no sound had gone
// missing by then, and it hasn't had the feed's sound since.
pub spec fn is_last_lull(log: [Entry], from: Int, to: Int, allows_static: Bool) -> Bool {
  0 <= from < to <= log.size
    and log[to - 1].followed.step is :pause
    and (every block in from..to { is_lull(log[block].followed.step, allows_static) })
    and not has_loss(log, to)
    and every block in to..log.size { log[block].followed.step is not :sound }
}

pub spec fn is_lull(step: Step, allows_static: Bool) -> Bool {
  step is :pause | :gap or (allows_static and step is :nothing)
}

// Whether the feed's sound went missing before a block, and the receiver hadn't had it since.
pub spec fn has_loss(log: [Entry], end: Int) -> Bool {
  any lost in 0..min(end, log.size) {
    log[lost].followed.step is :loss
      and every block in lost..min(end, log.size) { log[block].followed.step is not :sound }
  }
}

// A wrong program is a feed that isn't expected within 5 s. Over the same 6 s with the block in it,
// it scores at least 20 points more at the delay that's reported than each feed that is does at any
// delay. In place of nothing there's an idle feed, which scores 0.
pub spec fn Case.names_only_a_clear_winner(self) -> Bool {
  if @entry.verdict is :other_feed(rival) {
    rival < @feeds.size
      and @entry.delay is some(heard)
      and @entry.delays.start <= heard < @entry.delays.end
      and any window: Window {
        window.start <= 0 < window.end
          and window.end - window.start == 30
          and every index in 30..81 { @beats(rival, heard, window, @entry.outlook.feeds[index]) }
      }
  }
}

pub spec fn Case.beats(self, rival: Int, heard: Int, window: Window, allowed: Int?) -> Bool {
  score = plain_score(@received, @feed(rival), @past.size, window, heard)
  feed = allowed else return score >= 20
  rival != feed
    and 0 <= feed < @feeds.size
    and every delay in @entry.delays.start..@entry.delays.end {
      score >= plain_score(@received, @feed(feed), @past.size, window, delay) + 20
    }
}

// Nothing is silent or matching while nothing is expected, and nothing is off air at other times.
// Another feed that's heard is a wrong program, unless it's in a changeover.
pub spec fn Case.keeps_the_schedule(self) -> Bool {
  is_excused = @entry.rival is none or @entry.is_changeover()
  match @entry.verdict {
    :matching | :silent => not @entry.is_off_air() and @entry.rival is none
    :too_noisy => not @entry.is_off_air() and is_excused
    :off_air => @entry.is_off_air() and is_excused
    :other_feed(feed) => @entry.rival is some(rival) and rival == feed
  }
}

// Within 5 s of a change, dead air is no pause in the other feed either. If nothing is expected on
// one side of it, there's no dead air at all.
pub spec fn Case.spares_a_changeover(self) -> Bool {
  opaque

  not @entry.is_dead_air() or every index in 30..81 {
    @entry.outlook.feeds[index] is some(feed)
      and feed < @feeds.size
      and (feed == @expected() or @is_no_pause_in(@feed(feed), @placing_delay(feed), @entry.delays))
  }
}

// A feed that's neither expected nor on the air has its pauses placed as if it had never been
// heard.
pub spec fn Case.placing_delay(self, feed: Int) -> Int? {
  if feed == @memory().on_air { return @memory().on_air_delay }
  if @is_lasting() { @likely_delay() } else { none }
}

// From the first changeover on, no wrong program begins in a pause of its feed.
pub spec fn Case.names_only_by_sound(self) -> Bool {
  opaque

  :other_feed(rival) = @entry.verdict else return true
  if @memory().changed_at is none and not @entry.is_changeover() { return true }
  if @past.last() is some(last) and last.verdict == @entry.verdict { return true }
  rival < @feeds.size
    and @entry.delay is some(delay)
    and @entry.delays.start <= delay
    and not @feed(rival).touches_pause(@first() - delay, @first() - delay + 10, @setup.pause_db)
}

// Joining a lapse calls no pause dead air. Nor does it make a match of a pause after a fault, or of
// 2 s of quiet in which the expected feed has audible sound and no pause.
pub spec fn Case.joins_fairly(self) -> Bool {
  opaque

  verdict = @entry.joins_as else return true
  if verdict is :silent { return @is_clear_of_pauses() }
  (sent, feed) = (@first() - @likely_delay(), @feed(@expected()))
  has_fault = @memory().is_dead or @memory().on_air != @expected() or @is_lasting()
  begins_dead_air = @entry.quiet is some(quiet)
    and quiet.stretch.end >= @first() + 100
    and not feed.touches_pause(sent, sent + 100, quiet.audible_db)
    and feed.sound_count(
      quiet.stretch.start - @likely_delay(),
      quiet.stretch.end - @likely_delay(),
      quiet.audible_db,
    ) >= quiet.loud_count + 20
  if verdict is :matching {
    not begins_dead_air and (not has_fault or @is_clear_of_pauses())
  }
}

// A quiet block that may be joined into a match has lost sound, if the expected feed isn't pausing,
// and has over 60 ms more audible sound there than the receiver. The timeline goes by that.
pub spec fn Case.notes_lost_sound(self) -> Bool {
  opaque

  quiet = @entry.quiet else return true
  (first, sent, feed) = (@first(), @first() - @likely_delay(), @feed(@expected()))
  if @entry.joins_as == :matching
      and not feed.touches_pause(sent, sent + 10, @setup.pause_db)
      and feed.sound_count(sent, sent + 10, quiet.softest_audible_db)
        > @received.sound_count(first, first + 10, quiet.faintest_sound_db) + 3 {
    @entry.presence is :faint | :missing
  }
}

// Whether the block touches no pause in the expected feed, placed as it is for dead air: none of
// 0.8 s at the known delay, or else the guess, and until one is known, none of 2 s at any delay.
pub spec fn Case.is_clear_of_pauses(self) -> Bool {
  (first, delays, feed) = (@first(), @entry.delays, @feed(@expected()))
  placed = if @is_lasting() { some(@likely_delay()) } else { @memory().held }
  sent = first - (placed else @guess())
  touches_no_long_pause = every start in first - (delays.end - 1) - 99..first - delays.start + 10 {
    not feed.is_pause(start, start + 100, @setup.pause_db)
  }

  not feed.touches_pause(sent, sent + 10, @setup.pause_db)
    and (placed is not none or touches_no_long_pause)
}

// The block's step is taken from the feed that's on the air after its verdict.
pub spec fn Case.has_true_step(self) -> Bool {
  opaque

  if @entry.is_off_air() { return @entry.followed.step is :sound }
  memory = recall(@past + [@entry], @setup.expected)
  delay = memory.on_air_delay else return @entry.followed.step is :nothing
  0 <= memory.on_air < @feeds.size
    and @entry.delays.start <= delay
    and @entry.followed.step == step_of(
      @past.size,
      @entry.followed.quiet,
      @received,
      @feed(memory.on_air),
      delay,
      @setup.pause_db,
    )
}

// While a feed is expected, every quiet block adds to the quiet. Sound is due in just those where
// the feed has it, and didn't send it before its slot. It's owed unless it could have arrived in
// the changeover, or before it.
pub spec fn Case.is_truly_timed(self) -> Bool {
  opaque

  (timed, changed_at) = (@entry.timed, @memory().changed_at)
  if @entry.is_off_air() { return not timed.is_hushed }
  is_in_slot = if changed_at is some(block) { @first() - 10 * block >= @setup.reach }
  is_clear = if changed_at is some(block) { @first() - 10 * block >= 250 + 2 * @setup.reach }
  (@entry.quiet is none or timed.is_hushed)
    and timed.is_due
      == (is_in_slot and is_sound_due(@entry.quiet, @feed(@expected()), @entry.delays))
    and timed.is_owed == (is_clear and not @entry.is_changeover())
}

// Whether a block is quiet, and at the latest delay the feed has over 0.12 s of sound for it.
pub spec fn is_sound_due(found: Quiet?, feed: Track, delays: Span) -> Bool {
  quiet = found else return false
  sent = quiet.block.start - (delays.end - 1)
  feed.sound_count(sent, sent + 10, quiet.audible_db) > 6
}

pub spec fn case_of(
  block: Int,
  log: [Entry],
  setup: Setup,
  received: Track,
  feeds: [Track],
) -> Case {
  require 0 <= block < log.size

  Case { past: log[..block], entry: log[block], setup, received, feeds }
}
