// The rules that each verdict is proved to keep. Nothing here is built or run. The numbers are
// written out, and not taken from the code that they judge: a frame is 20 ms, and a block is 10.
part proofs/crashes, proofs/rules, proofs/waiting

import ./frames { Span, Track, all_continue, count_lasts, frames_last }
import ./replay { Step, Wait, step_of }
import ./schedule { Outlook }
import ./scores { Window, plain_score }
import ./silence { Quiet }
import ./timeline { Verdict }

// The caller's settings, with times in frames.
pub spec data Setup { expected: Int, guess: Int, reach: Int, pause_db: Int }

// What became of one block.
pub spec data Entry {
  // What the schedule expected in it, and around it.
  outlook: Outlook,
  // The delays that were searched.
  delays: Span,
  // This is none if the receiver wasn't quiet.
  quiet: Quiet?,
  verdict: Verdict,
  // The delay at which a feed was heard.
  delay: Int?,
  // Whether that feed fit the audio, and didn't merely share a pause with it.
  is_heard: Bool,
  // Whether the block was dead air, but isn't reported as that.
  is_withheld: Bool,
  timed: Timed,
  followed: Followed,
}

pub spec fn Entry.is_dead_air(self) -> Bool { @verdict is :silent or @is_withheld }

// A quiet of under 0.8 s is part of the sound around it.
pub spec fn Entry.has_sound(self) -> Bool {
  if @quiet is some(quiet) { quiet.stretch.end - quiet.stretch.start < 40 } else { true }
}

// A quiet of 2 s may have only 1.8 s of whole blocks in it.
pub spec fn Entry.is_long_quiet(self) -> Bool {
  @quiet is some(quiet) and quiet.stretch.end - quiet.stretch.start >= 90
}

// What a block adds to a doubt, and to a long quiet.
pub spec data Timed {
  // Its frames, less those in which the expected feed was a steady tone or was skipped.
  telling_count: Int,
  // Whether it's quiet, or is only the noise of the quiet before it.
  is_hushed: Bool,
  // Whether it's quiet, and the expected feed has sound for it at the latest searched delay.
  is_due: Bool,
}

// The block's step, and its quiet once the levels had been learned from it.
pub spec data Followed { step: Step, quiet: Quiet? }

// What the verdicts so far have shown.
pub spec data Memory {
  // The delay at which the expected feed was last heard.
  held: Int?,
  // The feed that was heard last, or else the expected one, and its delay then.
  on_air: Int,
  on_air_delay: Int?,
  // Whether there has been dead air since, even if it was withheld.
  is_dead: Bool,
}

pub spec fn recall(log: [Entry], expected: Int) -> Memory {
  claim if result.on_air_delay is none { result.on_air == expected and result.held is none }

  last = log.last()
    else return Memory { held: none, on_air: expected, on_air_delay: none, is_dead: false }
  before = recall(log[..log.size - 1], expected)
  if last.delay is none {
    Memory { ..before, is_dead: before.is_dead or last.is_dead_air() }
  } else if last.verdict is :other_feed(feed) {
    Memory { held: before.held, on_air: feed, on_air_delay: last.delay, is_dead: false }
  } else {
    Memory { held: last.delay, on_air: expected, on_air_delay: last.delay, is_dead: false }
  }
}

pub spec fn wait_after(log: [Entry], reach: Int) -> Wait {
  claim 0 <= result.end <= 10 * log.size and result.length >= 0

  last = log.last() else return Wait {}
  wait_after(log[..log.size - 1], reach).after(last.followed.step, log.size - 1, reach)
}

// For how many blocks of sound in a row a feed has been heard.
pub spec fn heard_blocks(log: [Entry]) -> Int {
  claim result >= 0

  last = log.last() else return 0
  if last.is_heard { heard_blocks(log[..log.size - 1]) + Int(last.has_sound()) } else { 0 }
}

// Whether a block has been labeled silent since a feed was last heard for 2 s in a row.
pub spec fn follows_alarm(log: [Entry]) -> Bool {
  last = log.last() else return false
  heard_blocks(log) < 10 and (last.verdict is :silent or follows_alarm(log[..log.size - 1]))
}

// The frames of sound that have matched no feed, since one was last heard for 2 s in a row, or a
// block was labeled silent. Dead air that's withheld isn't labeled so. After an alarm, a long quiet
// also starts them again, if they haven't come to 2 s.
pub spec fn unmatched_frames(log: [Entry]) -> Int {
  last = log.last() else return 0
  if heard_blocks(log) >= 10 or last.verdict is :silent { return 0 }
  before = unmatched_frames(log[..log.size - 1])
  if follows_alarm(log) and last.is_long_quiet() and before < 100 { return 0 }
  before + if last.has_sound() and not last.is_heard { last.timed.telling_count } else { 0 }
}

// The first block of the quiet that the log ends in.
pub spec fn quiet_start(log: [Entry]) -> Int {
  claim 0 <= result <= log.size

  last = log.last() else return 0
  if last.timed.is_hushed { quiet_start(log[..log.size - 1]) } else { log.size }
}

// For how many of its blocks sound has been missing that can't have arrived before it at any delay.
pub spec fn missed_blocks(log: [Entry], reach: Int) -> Int {
  claim result >= 0

  last = log.last() else return 0
  if not last.timed.is_hushed { return 0 }
  (before, start) = (missed_blocks(log[..log.size - 1], reach), quiet_start(log))
  is_missed = last.timed.is_due and (start == 0 or 10 * (log.size - 1 - start) >= 2 * reach)
  if is_missed or before > 0 { before + 1 } else { 0 }
}

// Whether that's 20 s more than a jump could account for.
pub spec fn is_long_missed(log: [Entry], reach: Int) -> Bool {
  10 * missed_blocks(log, reach) >= 1000 + reach
}

// Whether, before then, dead air was found in the quiet, or a feed was heard after its first 20 s.
pub spec fn is_explained(log: [Entry], reach: Int) -> Bool {
  last = log.last() else return false
  before = log[..log.size - 1]
  explains = last.is_dead_air() or (last.is_heard and before.size - quiet_start(before) >= 100)
  last.timed.is_hushed
    and (is_explained(before, reach) or (explains and not is_long_missed(before, reach)))
}

// A block's entry, with those of all the blocks before it, and the audio that it's judged by.
pub spec data Case {
  past: List<Entry>,
  entry: Entry,
  setup: Setup,
  received: Track,
  feeds: List<Track>,
}

pub spec fn Case.keeps_rules(self) -> Bool {
  opaque

  @has_fair_verdict() and @has_true_step() and @is_truly_timed()
}

pub spec fn Case.has_fair_verdict(self) -> Bool {
  opaque

  @is_searched()
    and @is_settled()
    and @spares_pauses()
    and @spares_replays()
    and @stops_waiting()
    and @waits_only_in_doubt()
    and @keeps_alarms_through_crashes()
    and @reports_a_lasting_quiet()
    and @keeps_alarms_through_pauses()
    and @names_only_a_clear_winner()
}

// The block's first frame.
pub spec fn Case.first(self) -> Int { 10 * @past.size }

pub spec fn Case.memory(self) -> Memory { recall(@past, @setup.expected) }

pub spec fn Case.feed(self, index: Int) -> Track { @feeds.get(index) else @received }

// The expected feed's last delay, or else the wrong feed's, or else the guess.
pub spec fn Case.likely_delay(self) -> Int {
  @memory().held else @memory().on_air_delay else @setup.guess
}

pub spec fn Case.is_in_doubt(self) -> Bool { unmatched_frames(@past) >= 500 }

// For how many frames the receiver had been quiet when the block began.
pub spec fn Case.quiet_frames(self) -> Int { @first() - 10 * quiet_start(@past) }

// Whether it has stayed quiet for 20 s past the latest searched time at which the studio's sound
// could have arrived.
pub spec fn Case.is_overdue(self) -> Bool {
  missed_blocks(@past, @setup.reach) > 0
    and any block in quiet_start(@past)..@past.size - 99 { @past[block].timed.is_due }
}

// Whether the quiet has lasted 20 s after a wrong feed, or is overdue before any feed is heard, or
// has gone unexplained for longer still after the expected feed.
pub spec fn Case.is_lasting(self) -> Bool {
  if @memory().on_air != @setup.expected {
    @quiet_frames() >= 1000
  } else if @memory().held is none {
    @is_overdue()
  } else {
    is_long_missed(@past, @setup.reach) and not is_explained(@past, @setup.reach)
  }
}

// The delays at which a lasting quiet may be a pause in the expected feed.
pub spec fn Case.lasting_delays(self) -> Span {
  if @is_overdue() {
    Span { start: @likely_delay(), end: @likely_delay() + 1 }
  } else {
    @entry.delays
  }
}

// The search is as wide as the caller asked. It has the delay last heard in it, or else it's around
// the guess.
pub spec fn Case.is_searched(self) -> Bool {
  0 <= @setup.expected < @feeds.size
    and 0 <= @memory().on_air < @feeds.size
    and @setup.reach >= 0
    and @entry.delays.end - @entry.delays.start == 2 * @setup.reach + 1
    and (if @memory().on_air_delay is some(delay) {
      @entry.delays.start <= delay < @entry.delays.end
    })
    and if @memory().held is some(held) {
      @entry.delays.start <= held < @entry.delays.end
    } else {
      @entry.delays.start == @setup.guess - @setup.reach
    }
}

// No verdict is given until all the audio within 6 s of the block has come, at every delay.
pub spec fn Case.is_settled(self) -> Bool {
  (if @entry.quiet is some(quiet) { quiet.block.start == @first() })
    and @received.is_settled(@first() + 300)
    and every feed in @feeds { feed.is_settled(@first() + 300 - @entry.delays.start) }
}

// Dead air is no pause in the expected feed. Unless the quiet is a lasting one, it's no pause in a
// wrong feed that's on the air either.
pub spec fn Case.spares_pauses(self) -> Bool {
  if not @entry.is_dead_air() { return true }
  if @is_lasting() {
    return @is_no_pause_in(@feed(@setup.expected), @likely_delay(), @lasting_delays())
  }

  @is_no_pause_in(@feed(@setup.expected), @memory().held, @entry.delays)
    and @is_no_pause_in(@feed(@memory().on_air), @memory().on_air_delay, @entry.delays)
}

pub spec fn Case.is_no_pause_in(self, feed: Track, held: Int?, delays: Span) -> Bool {
  (first, pause_db) = (@first(), @setup.pause_db)
  likely = held else @setup.guess
  quiet = @entry.quiet else return false

  // At the delay last heard, or else the guess, the block touches no 0.8 s without sound.
  touches_no_pause = every start in first - likely - 39..first - likely + 10 {
    feed.has_sound(start, start + 40, pause_db)
  }

  // Until a delay is known, it touches no pause of 2 s at any delay.
  touches_no_long_pause = every start in first - (delays.end - 1) - 99..first - delays.start + 10 {
    not feed.is_pause(start, start + 100, pause_db)
  }

  // And there's no delay at which the receiver's quiet could be the feed's.
  has_lost_sound = every delay in delays.start..delays.end {
    if held is none or feed.is_within(first - delay) {
      feed.has_sound(quiet.stretch.start - delay, quiet.stretch.end - delay, pause_db)
    }
  }

  quiet.stretch.end - quiet.stretch.start >= 100
    and touches_no_pause
    and (held is not none or touches_no_long_pause)
    and has_lost_sound
}

// Dead air isn't a pause that one jump, no larger than the search's reach, may be playing again.
// That's not asked of a lasting quiet.
pub spec fn Case.spares_replays(self) -> Bool {
  opaque

  if not @entry.is_dead_air() or @is_lasting() { return true }
  quiet = @entry.quiet else return false
  (first, delays, feed) = (@first(), @entry.delays, @feed(@memory().on_air))
  held = @memory().on_air_delay else {
    // With no delay to go by, the block touches no pause that would fill its quiet if played twice.
    length = max((quiet.stretch.end - quiet.stretch.start - 30) / 2, 40)
    return every start in first - delays.end - length + 2..first - delays.start + 10 {
      not feed.is_pause(start, start + length, @setup.pause_db)
    }
  }

  // Nor can a jump have landed in another pause, even past the end of the search. That's not asked
  // within dead air, or if the feed scores better than noise at its old delay in the next 6 s.
  rest = max(quiet.stretch.start, wait_after(@past, @setup.reach).end)
  has_lost_sound = every delay in delays.start..max(delays.end, held + @setup.reach + 1) {
    if feed.is_within(first - delay) {
      feed.has_sound(rest - delay, quiet.stretch.end - delay, @setup.pause_db)
    }
  }

  comes_back = any delay in max(held - 2, delays.start)..min(held + 3, delays.end) {
    plain_score(@received, feed, @past.size, :ahead, delay) >= 27
  }

  not is_in_replay(@past, @setup.reach, false)
    and (has_lost_sound or @memory().is_dead or comes_back)
}

// The sparing ends. Once the quiet has outlasted any replay, and the expected feed has 0.4 s more
// sound than the rest of that quiet at every delay, it's dead air unless a feed is heard in it.
pub spec fn Case.stops_waiting(self) -> Bool {
  opaque

  quiet = @entry.quiet else return true
  held = @memory().held else return true
  (first, delays, feed) = (@first(), @entry.delays, @feed(@setup.expected))
  has_lost_sound = every delay in delays.start..max(delays.end, held + @setup.reach + 1) {
    if feed.is_within(first - delay) {
      feed.sound_count(first - delay, quiet.stretch.end - delay, quiet.audible_db)
        >= quiet.loud_count + 20
    }
  }

  is_due = @memory().on_air == @setup.expected
    and quiet.stretch.end - quiet.stretch.start >= 100
    and not feed.touches_pause(first - held, first - held + 10, quiet.audible_db)
    and has_lost_sound
    and not is_in_replay(@past, @setup.reach, true)
  not is_due or @entry.is_dead_air() or @entry.delay is not none
}

// In doubt, nothing is silent in the first 20 s of a quiet, or in a quiet that ends within 0.6 s of
// those. No other dead air is withheld.
pub spec fn Case.waits_only_in_doubt(self) -> Bool {
  opaque

  if not @entry.is_dead_air() { return true }
  quiet = @entry.quiet else return false
  is_early = @quiet_frames() < 1000 or @quiet_frames() + quiet.stretch.end - @first() <= 1030
  if @is_in_doubt() and is_early { @entry.verdict is :too_noisy } else { @entry.verdict is :silent }
}

// Once dead air has been reported, none is withheld while the receiver has nothing but crashes.
pub spec fn Case.keeps_alarms_through_crashes(self) -> Bool {
  opaque

  every alarm in 0..@past.size {
    if has_only_crashes_since(@past, alarm) { not @entry.is_withheld }
  }
}

// Whether a block was silent, and since then no feed has been heard for 2 s in a row, and no 2 s
// have passed without some of a long quiet.
pub spec fn has_only_crashes_since(log: [Entry], alarm: Int) -> Bool {
  0 <= alarm < log.size
    and log[alarm].verdict is :silent
    and (every end in alarm + 1..=log.size { heard_blocks(log[..end]) < 10 })
    and every start in alarm + 1..log.size - 9 {
      any block in start..start + 10 { log[block].is_long_quiet() }
    }
}

// A lasting quiet is dead air where the expected feed has 0.4 s more sound than the rest of it, and
// isn't pausing, unless a feed is heard in it.
pub spec fn Case.reports_a_lasting_quiet(self) -> Bool {
  opaque

  quiet = @entry.quiet else return true
  (first, likely, feed) = (@first(), @likely_delay(), @feed(@setup.expected))
  has_lost_sound = every delay in @lasting_delays().start..@lasting_delays().end {
    if feed.is_within(first - delay) {
      feed.sound_count(first - delay, quiet.stretch.end - delay, quiet.audible_db)
        >= quiet.loud_count + 20
    }
  }

  is_due = @is_lasting()
    and quiet.stretch.end - quiet.stretch.start >= 100
    and not feed.touches_pause(first - likely, first - likely + 10, quiet.audible_db)
    and has_lost_sound
  not is_due or @entry.is_dead_air() or @entry.is_heard
}

// After dead air, a wrong program or a lasting quiet, it takes the expected feed's sound to match:
// the feed is heard, and at that delay the block touches no pause.
pub spec fn Case.keeps_alarms_through_pauses(self) -> Bool {
  opaque

  if @entry.verdict is :matching
      and (@memory().is_dead or @memory().on_air != @setup.expected or @is_lasting()) {
    @entry.is_heard
      and @entry.delay is some(delay)
      and @entry.delays.start <= delay
      and not @feed(@setup.expected)
        .touches_pause(@first() - delay, @first() - delay + 10, @setup.pause_db)
  }
}

// Whether the next block begins within a second playing of a pause in the log. That lasts as long
// as the pause did, or for `reach` frames if that's less.
pub spec fn is_in_replay(log: [Entry], reach: Int, allows_static: Bool) -> Bool {
  any from in 0..log.size {
    any to in from + 1..=log.size {
      is_last_lull(log, from, to, allows_static)
        and 10 * (log.size - to) < min(10 * (to - from), reach)
    }
  }
}

// Whether the receiver shared a pause for the blocks from `from` up to `to`, no sound had gone
// missing by then, and it hasn't had the feed's sound since.
pub spec fn is_last_lull(log: [Entry], from: Int, to: Int, allows_static: Bool) -> Bool {
  0 <= from < to <= log.size
    and log[to - 1].followed.step is :pause
    and (every block in from..to { is_lull(log[block].followed.step, allows_static) })
    and not has_loss(log, to)
    and every block in to..log.size { log[block].followed.step is not :sound }
}

pub spec fn is_lull(step: Step, allows_static: Bool) -> Bool {
  step is :pause | :gap or (allows_static and step is :nothing)
}

// Whether the feed's sound went missing before a block, and the receiver hadn't had it since.
pub spec fn has_loss(log: [Entry], end: Int) -> Bool {
  any lost in 0..min(end, log.size) {
    log[lost].followed.step is :loss
      and every block in lost..min(end, log.size) { log[block].followed.step is not :sound }
  }
}

// A wrong program is another feed. Over the same 6 s with the block in it, it scores at least 20
// points more at the delay that's reported than the expected feed does at any delay.
pub spec fn Case.names_only_a_clear_winner(self) -> Bool {
  if @entry.verdict is :other_feed(rival) {
    rival != @setup.expected
      and rival < @feeds.size
      and @entry.delay is some(heard)
      and @entry.delays.start <= heard < @entry.delays.end
      and any window: Window {
        window.start <= 0 < window.end
          and window.end - window.start == 30
          and every delay in @entry.delays.start..@entry.delays.end {
            plain_score(@received, @feed(rival), @past.size, window, heard)
              >= plain_score(@received, @feed(@setup.expected), @past.size, window, delay) + 20
          }
      }
  }
}

// The block's step is taken from the feed that's on the air after its verdict.
pub spec fn Case.has_true_step(self) -> Bool {
  opaque

  memory = recall(@past + [@entry], @setup.expected)
  delay = memory.on_air_delay else return @entry.followed.step is :nothing
  0 <= memory.on_air < @feeds.size
    and @entry.delays.start <= delay
    and @entry.followed.step == step_of(
      @past.size,
      @entry.followed.quiet,
      @received,
      @feed(memory.on_air),
      delay,
      @setup.pause_db,
    )
}

// Every quiet block adds to the quiet, and sound is due in just those where the feed has it.
pub spec fn Case.is_truly_timed(self) -> Bool {
  opaque

  (@entry.quiet is none or @entry.timed.is_hushed)
    and @entry.timed.is_due == is_sound_due(@entry.quiet, @feed(@setup.expected), @entry.delays)
}

// Whether a block is quiet, and at the latest delay the feed has over 0.12 s of sound for it.
pub spec fn is_sound_due(found: Quiet?, feed: Track, delays: Span) -> Bool {
  quiet = found else return false
  sent = quiet.block.start - (delays.end - 1)
  feed.sound_count(sent, sent + 10, quiet.audible_db) > 6
}

pub spec fn case_of(
  block: Int,
  log: [Entry],
  setup: Setup,
  received: Track,
  feeds: [Track],
) -> Case {
  require 0 <= block < log.size

  Case { past: log[..block], entry: log[block], setup, received, feeds }
}
