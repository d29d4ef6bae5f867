// Gives each block of the received audio a verdict, and remembers the delays from one to the next.
part proofs/judge

import ./doubt { Doubt, telling_count }
import ./fades
import ./fits { Finding, Fit }
import ./frames { Span, Track, all_continue, frames_per_second }
import ./hush { Debt, Hush }
import ./presence { Presence }
import ./replay { Lull, Wait, step_of }
import ./rules {
  Case, Entry, Followed, Memory, Setup, Timed, case_of, crashes_raise_no_doubt, faint_blocks,
  follows_alarm, heard_blocks, is_explained, is_sound_due, missed_blocks, misses_feed, quiet_start,
  recall, rules_last, unmatched_frames, wait_after, waits_for_replays,
}
import ./schedule { Outlook }
import ./scores {
  Scores, Window, block_frames, frames_near, frames_of, plain_score, scores_are_plain, scores_last,
  view_blocks,
}
import ./silence { Listener, Quiet, has_pause_in, least_dead_frames, may_touch_pause }
import ./switch { may_be_switch }
import ./timeline { Verdict }
import ./twins { is_idle, is_twin }

// A block's verdict, and the delay in frames of the feed that was heard in it.
pub data Ruling {
  verdict: Verdict,
  delay: Int? = none,
  // That feed, if it isn't the expected one. It's a wrong program, unless a changeover excuses it.
  rival: Size? = none,
  // Whether the feed fits the audio, and doesn't merely share a pause with it.
  is_heard: Bool = false,
  // What a match rests on, or what's lost in a lapse that may be joined into one.
  presence: Presence = :unknown,
  // Whether the block would be silent, if the delay weren't in doubt.
  is_withheld: Bool = false,
  // If it's too noisy to judge, the verdict that it may take from its neighbors.
  joins_as: Verdict? = none,
}

// Returns the delay that the caller is given. An excused feed has none.
pub fn Ruling.shown_delay(self) -> Int? {
  if @verdict is :matching | :other_feed(_) { @delay } else { none }
}

fn Ruling.is_dead_air(self) -> Bool { @verdict is :silent or @is_withheld }

type Follower {
  // The delay at which this feed was last heard.
  held: Int? = none,
  // These are none until a block has been judged with the present range of delays.
  scores: Scores? = none,
}

fn Follower.search(edit self, delays: Span, block: Size, received: Track, feed: Track) -> Finding {
  proved require received.holds_view(10 * block) and feed.holds_views(10 * block, delays)
  proved require @has_scored(delays, block - 1, received, feed)
  claim @held == old @held and @has_scored(delays, block, received, feed)
  claim result.is_plain(received, feed, block, delays)

  if edit @scores is some(scores) {
    scores.advance(received, feed)
  } else {
    @scores = Scores.new(delays, block, received, feed)
  }

  scores = @scores else panic("they have just been set")
  proof scores_are_plain(scores, received, feed)
  fits.find(scores, @held)
}

pub type Judge {
  // The block that's to be judged next.
  pub readonly block: Size = 0,
  // The feed that's expected, or that was until the transmitter went off the air.
  expected: Size,
  is_off_air: Bool = false,
  // The block in which the latest change took effect.
  changed_at: Size? = none,
  // Whether the first change is known to be near, even if its changeover hasn't begun.
  is_warned: Bool = false,
  // The delays that are searched, which are within `reach` frames of their middle.
  delays: Span,
  reach: Size,
  // The feeds' frames before this one are never read again, wherever the search moves.
  pub readonly first_kept: Int = 0,
  // For how many blocks in a row the expected feed has been heard away from that middle.
  off_center_count: Size = 0,
  followers: List<Follower>,
  listener: Listener,
  // The feed that was heard last, or the expected one until any has been.
  on_air: Size,
  // The feed whose steady sound has been heard since the last match or dead air, if there is one.
  steady_feed: Size? = none,
  // The wrong program in the block before, if there was one.
  named: Size? = none,
  // Whether there has been dead air since a feed was heard, even if its alarm was withheld.
  is_dead: Bool = false,
  // How many blocks of faint sound have matched since the expected feed's sound was last heard.
  faint_count: Size = 0,
  // This follows the feed that's on the air.
  lull: Lull,
  doubt: Doubt = Doubt.new(),
  hush: Hush = Hush.new(),
  // For the proofs: what the judge was asked to do, and what became of each block so far.
  pub readonly setup: ProofOnly<Setup>,
  pub readonly log: ProofOnly<List<Entry>> = proof_only([]),
}
  claim @reach == @setup.reach and @listener.pause_db == @setup.pause_db
  claim @lull.reach == @reach and @lull.pause_db == @setup.pause_db
  claim @expected < @followers.size and @on_air < @followers.size
  claim if @steady_feed is some(feed) { feed < @followers.size }
  claim @delays.end - @delays.start == 2 * @reach + 1
  claim every follower in @followers {
    if follower.held is some(held) { @delays.start <= held < @delays.end }
  }
  claim @first_kept <= max(0, 10 * @block - 300 - @delays.end - @reach)

// Whether the tracks have every frame on which the next verdict depends.
pub spec fn Judge.can_read(self, received: Track, feeds: [Track]) -> Bool {
  received.holds_view(10 * @block) and feeds.size == @followers.size and every feed in feeds {
    feed.first <= max(0, @first_kept) and feed.holds_views(10 * @block, @delays)
  }
}

// Searches the delays that are within `reach` frames of `guess`.
pub fn Judge.new(
  feed_count: Size,
  expected: Size,
  guess: Int,
  reach: Size,
  listener: Listener,
) -> Judge {
  require expected < feed_count
  claim result.block == 0 and result.first_kept == 0
  claim result.setup == Setup { expected, guess, reach, pause_db: listener.pause_db }
  claim every received: Track {
    every feeds: List<Track> {
      if feeds.size == feed_count { result.is_true_to(received, feeds) }
    }
  }

  Judge {
    expected,
    delays: delays_around(guess, reach),
    reach,
    followers: List.filled(feed_count, Follower {}),
    listener,
    on_air: expected,
    lull: Lull.new(listener.pause_db, reach),
    setup: proof_only(Setup { expected, guess, reach, pause_db: listener.pause_db }),
  }
}

fn delays_around(middle: Int, reach: Size) -> Span {
  Span { start: middle - reach, end: middle + reach + 1 }
}

// Returns the received frames on which the next verdict depends.
pub fn Judge.view(self) -> Span {
  Span { start: (@block - view_blocks) * block_frames, end: (@block + view_blocks) * block_frames }
}

// Returns the frames of each feed on which the next verdict depends.
pub fn Judge.feed_view(self) -> Span {
  Span { start: @view().start - @delays.end, end: @view().end - @delays.start }
}

// Returns the first frame of a feed that a search around `middle` would read. A jump may land up to
// `reach` past the end of the search.
fn Judge.first_needed(self, middle: Int) -> Int {
  max(0, @view().start - delays_around(middle, @reach).end - @reach)
}

// The feeds are kept for long enough to move the search this many times at once, by all its reach.
const spare_moves = 2

// Judges the next block, and logs it. `is_true_to` says that the whole log keeps the rules.
// `joinable` is the verdict that a lapse here could be joined as, which only affects how it's
// joined.
pub fn Judge.judge_next(
  edit self,
  outlook: Outlook,
  joinable: Verdict?,
  received: Track,
  feeds: [Track],
) -> Ruling {
  proved require @can_read(received, feeds) and @is_true_to(received, feeds)
  proved require has_feeds(outlook, feeds.size)
  claim @is_true_to(received, feeds)
  claim @log.size == old @log.size + 1 and (old @log).is_prefix_of(@log)
  claim @log[old @log.size].verdict == result.verdict and @log[old @log.size].delay == result.delay
  claim @log[old @log.size].outlook == outlook and @log[old @log.size].joins_as == result.joins_as
  claim @log[old @log.size].presence == result.presence
  claim @setup == old @setup and @first_kept >= old @first_kept

  @follow_schedule(outlook)
  findings = @search(received, feeds)
  quiet = @listener.quiet_at(@block, received)
  var ruling = @decide(outlook, findings, quiet, received, feeds)
  if ruling.verdict is :too_noisy
      and joinable is some(verdict)
      and @may_join(verdict, quiet, feeds[@expected]) {
    ruling.joins_as = verdict
    if verdict is :matching {
      ruling.presence = @presence(quiet, false, received, feeds[@expected], @likely_delay())
    }
  }

  spec judged = self
  timed = @keep_time(outlook, ruling, quiet, received, feeds[@expected])
  if ruling.is_dead_air() { @is_dead = true }
  if ruling.presence is :heard { @faint_count = 0 }
  if ruling.verdict is :matching and ruling.presence is :faint { @faint_count += 1 }
  @named = if ruling.verdict is :other_feed(other) { other } else { none }
  if ruling.delay is some(delay) {
    feed = ruling.rival else @expected
    (@on_air, @is_dead) = (feed, false)
    @followers[feed].held = delay
    @listener.learn(@block, received, feeds[feed], delay)
  }

  @follow_fade(ruling, received, feeds)
  followed = @follow_lull(received, feeds[@on_air])
  spec case = judged.case(outlook, quiet, ruling, timed, followed, received, feeds)
  prove case.has_fair_verdict()
  prove case.joins_fairly()
  prove case.notes_lost_sound()
  prove case.keeps_rules()

  @follow_drift(if ruling.verdict is :matching { findings[@expected].fit } else { none })
  @block += 1
  @log = proof_only(@log + [case.entry])
  @first_kept = max(@first_kept, @first_needed(@delays.middle()) - spare_moves * @reach)
  ruling
}

// Returns whether a block that's too noisy to judge may take its neighbors' verdict. No pause may
// become dead air that way, and none may make a match of a fault.
fn Judge.may_join(self, verdict: Verdict, found_quiet: Quiet?, feed: Track) -> Bool {
  proved require feed.holds_views(10 * @block, @delays)
  proved require if found_quiet is some(quiet) { quiet.block.start == 10 * @block }

  if (verdict is :silent or @has_alarm()) and @may_be_pausing(feed) { return false }

  // Dead air is too noisy to judge if it may be a pause from another time. But a match at the same
  // delay afterward would show that it wasn't.
  not (verdict is :matching
    and found_quiet is some(quiet)
    and quiet.begins_dead_air(feed, @likely_delay()))
}

// Returns whether the block touches a pause in the expected feed, placed as it is for dead air. The
// receiver needn't be quiet, since a crash of static may cover the pause.
fn Judge.may_be_pausing(self, feed: Track) -> Bool {
  proved require feed.holds_views(10 * @block, @delays)

  (block, pause_db) = (frames_of(@block), @listener.pause_db)
  placed = if @is_lasting_quiet() { some(@likely_delay()) } else { @followers[@expected].held }
  has_pause_in(feed, block.earlier(placed else @delays.middle()), pause_db)
    or (placed is none and may_touch_pause(feed, block, @delays, least_dead_frames, pause_db))
}

// Returns whether the next verdict may depend on a first change that's beyond its outlook. If the
// first feed has been idle all along, the pause before another feed's first words passes for a
// wrong program. A feed that has been heard shares that pause instead.
pub fn Judge.needs_warning(self, received: Track, feeds: [Track]) -> Bool {
  proved require @can_read(received, feeds)

  @changed_at is none
    and @followers[@expected].held is none
    and feeds.size > 1
    and @listener.quiet_at(@block, received) is some(quiet)
    and quiet.stretch.end < @view().end
    and quiet.may_be_long_pause(feeds[@expected], @delays)
}

pub fn Judge.warn(edit self) { @is_warned = true }

// Takes up what's expected in the next block.
fn Judge.follow_schedule(edit self, outlook: Outlook) {
  proved require @recalls_log() and has_feeds(outlook, @followers.size)
  claim @is_ready_for(outlook) and @followers.size == old @followers.size
  claim every index, follower in @followers {
    identical(follower.scores, (old @followers)[index].scores)
  }

  expected = outlook.expected()
  if expected == (if @is_off_air { none } else { some(@expected) }) { return }
  @changed_at = @block
  feed = expected else {
    @sign_off()
    return
  }

  if @is_off_air { @sign_on() }

  // The network may have jumped since any feed but the last was heard.
  if @on_air != feed { @followers[feed].held = none }
  if @followers[@on_air].held is none { @on_air = feed }
  (@expected, @off_center_count) = (feed, 0)
}

// Ends any alarm, doubt or quiet. None of them begins again until a feed is expected.
fn Judge.sign_off(edit self) {
  (@is_off_air, @is_dead, @faint_count) = (true, false, 0)
  (@lull, @doubt) = (Lull.new(@listener.pause_db, @reach), Doubt.new())
  @hush.end()
}

// Forgets the delays and the levels, which still served to find a wrong program.
fn Judge.sign_on(edit self) {
  claim not @is_off_air and @followers.size == old @followers.size
  claim every index, follower in @followers {
    follower.held is none and identical(follower.scores, (old @followers)[index].scores)
  }

  (@is_off_air, @listener, @steady_feed) = (false, @listener.fresh(), none)
  for edit follower in @followers { follower.held = none }
}

// Adds the block to the doubt and to the quiet. The result is only for the log.
fn Judge.keep_time(
  edit self,
  outlook: Outlook,
  ruling: Ruling,
  found_quiet: Quiet?,
  received: Track,
  expected: Track,
) -> ProofOnly<Timed> {
  proved require received.holds_view(10 * @block) and expected.holds_views(10 * @block, @delays)
  proved require if found_quiet is some(quiet) { quiet.block.start == 10 * @block }
  proved require if ruling.verdict is :silent { not ruling.is_heard }
  proved require @is_off_air == (outlook.feeds[55] is none)
  proved require if @is_off_air { @is_at_rest() } else { has_timed(@doubt, @hush, @log, @reach) }
  claim if @is_off_air { @is_at_rest() }
  claim every entry: Entry {
    if identical(entry.quiet, found_quiet)
        and entry.outlook == outlook
        and entry.verdict == ruling.verdict
        and entry.is_heard == ruling.is_heard
        and entry.is_dead_air() == ruling.is_dead_air()
        and entry.timed == result {
      has_timed(@doubt, @hush, @log + [entry], @reach)
    }
  }

  spec is_in_slot = if (old @changed_at) is some(first) { 10 * (old @block - first) >= old @reach }
  spec is_clear = if (old @changed_at) is some(first) {
    10 * (old @block - first) >= 250 + 2 * old @reach
  }

  spec is_due = is_in_slot and is_sound_due(found_quiet, expected, old @delays)
  spec is_owed = is_clear and not outlook.is_changeover()
  claim 0 <= result.telling_count <= 10
  claim if @is_off_air {
    not result.is_hushed
  } else {
    (found_quiet is none or result.is_hushed)
      and result.is_due == is_due
      and result.is_owed == is_owed
  }

  if @is_off_air { return proof_only(untimed()) }

  has_sound = if found_quiet is some(quiet) { quiet.is_brief() } else { true }
  var frame_count: Size = 0
  if ruling.verdict is :silent {
    @doubt.add_silent()
  } else if not ruling.is_heard {
    if has_sound {
      frame_count = telling_count(@block, expected, @likely_delay(), @listener.pause_db)
    }

    @doubt.add_unheard(frame_count)
  } else if has_sound {
    // A pause adds nothing, since any two programs that have just stopped are alike.
    @doubt.add_heard()
  }

  explains = ruling.is_dead_air() or (ruling.is_heard and @hush.is_long())
  if explains and not @hush.is_overlooked(@reach) { @hush.explain() }
  debt = Debt.new(@changed_at.map(first => @block - first), outlook.is_changeover(), @reach)
  if found_quiet is some(quiet) {
    @doubt.add_quiet(quiet)
    @hush.add_quiet(quiet, expected, @delays, debt)
  } else {
    @hush.add_sound(@block, received)
  }

  if outlook.is_changeover() { @hush.change_feed() }

  proof_only(Timed { telling_count: frame_count, is_hushed: @hush.count > 0, is_due, is_owed })
}

// Returns the expected feed's last delay, or else the wrong feed's, or else the guess.
fn Judge.likely_delay(self) -> Int {
  @followers[@expected].held else @followers[@on_air].held else @delays.middle()
}

// Compares the block's level with that of the feed whose sound the receiver had last. A steady
// sound counts for that, though it shows no delay, and so doesn't put its feed on the air or end an
// alarm.
fn Judge.follow_fade(edit self, ruling: Ruling, received: Track, feeds: [Track]) {
  proved require @can_read(received, feeds)

  if ruling.delay is not none or ruling.is_dead_air() { @steady_feed = none }
  if ruling.presence is not :heard and ruling.rival is none {
    for feed in [@expected, @on_air] {
      if @listener.follow_steady_sound(@block, received, feeds[feed], @likely_delay_of(feed)) {
        @steady_feed = feed
        return
      }
    }
  }

  if @steady_feed is none and (@is_dead or @followers[@on_air].held is none) { return }
  feed = @steady_feed else @on_air
  @listener.follow_fade(@block, received, feeds[feed], @likely_delay_of(feed), @doubt.is_raised())
}

fn Judge.likely_delay_of(self, feed: Size) -> Int { @followers[feed].held else @likely_delay() }

// Adds the block to the lull in the feed that's on the air. The result is only for the log.
fn Judge.follow_lull(edit self, received: Track, feed: Track) -> ProofOnly<Followed> {
  proved require received.holds_view(10 * @block) and feed.holds_views(10 * @block, @delays)
  proved require if @is_off_air { @lull.wait() == Wait {} }
  claim @lull.wait() == (old @lull).wait().after(result.step, @block, @reach)
  claim result.step
    == if @is_off_air {
      :sound
    } else if @followers[@on_air].held is some(delay) {
      step_of(@block, result.quiet, received, feed, delay, @setup.pause_db)
    } else {
      :nothing
    }

  spec unfollowed = Followed { step: if @is_off_air { :sound } else { :nothing }, quiet: none }
  delay = @followers[@on_air].held else return proof_only(unfollowed)
  if @is_off_air { return proof_only(unfollowed) }

  found = @listener.quiet_at(@block, received)
  if found is some(quiet) {
    @lull.add_quiet(quiet, received, feed, delay)
  } else {
    @lull.add_sound(@block, feed, delay)
  }

  proof_only(
    Followed { step: step_of(@block, found, received, feed, delay, @setup.pause_db), quiet: found }
  )
}

// A chance match or a repeated jingle mustn't lead the search away, so it only moves after 10 s.
const blocks_before_moving = 50

// Lost packets and unequal clocks add up, and would take the delay out of any fixed range.
fn Judge.follow_drift(edit self, heard: Fit?) {
  proved require if heard is some(fit) {
    @on_air == @expected and @followers[@expected].held == fit.delay
  }

  claim @followers.size == old @followers.size
  claim @followers[@on_air].held == (old @followers)[@on_air].held
  claim @followers[@expected].held == (old @followers)[@expected].held
  claim heard is not none or @delays == old @delays
  claim (@delays == old @delays and identical(@followers, old @followers))
    or every follower in @followers { follower.scores is none }

  if heard is some(fit) and @is_off_center(fit) {
    @off_center_count += 1

    // A wide search could otherwise move back faster than time passes, to frames that are gone.
    if @off_center_count >= blocks_before_moving and @first_needed(fit.delay) >= @first_kept {
      @center_on(fit.delay)
    }
  } else {
    @off_center_count = 0
  }
}

// However far the delay is off center, the largest jump that can be followed is that much smaller.
// So the search only stays put while it wavers.
const wavering_frames = 2

fn Judge.is_off_center(self, fit: Fit) -> Bool {
  scores = @followers[@expected].scores else panic("a feed that fits has been scored")
  (fit.delay - @delays.middle()).abs() > min(@reach / 4, wavering_frames) and fit.is_unique(scores)
}

fn Judge.center_on(edit self, delay: Int) {
  proved require @first_kept <= max(0, 10 * @block - 300 - (delay + @reach + 1) - @reach)
  claim @followers.size == old @followers.size
  claim every index, follower in @followers {
    follower.scores is none and if (old @followers)[index].held == delay { follower.held == delay }
  }

  (@delays, @off_center_count) = (delays_around(delay, @reach), 0)
  for edit follower in @followers {
    follower.scores = none
    if follower.held is some(held) and not @delays.has(held) { follower.held = none }
  }
}

fn Judge.search(edit self, received: Track, feeds: [Track]) -> List<Finding> {
  proved require @can_read(received, feeds) and @has_scored(@block - 1, received, feeds)
  claim @has_scored(@block, received, feeds)
  claim every index in 0..feeds.size { @followers[index].held == (old @followers)[index].held }
  claim result.size == feeds.size
  claim every index in 0..feeds.size {
    result[index].is_plain(received, feeds[index], @block, @delays)
  }

  var findings = List<Finding>()
  for index, feed in feeds {
    invariant @followers.size == feeds.size and findings.size == index

    findings.push(@followers[index].search(@delays, @block, received, feed))
  }

  findings
}

fn Judge.decide(
  self,
  outlook: Outlook,
  findings: [Finding],
  found_quiet: Quiet?,
  received: Track,
  feeds: [Track],
) -> Ruling {
  proved require @can_read(received, feeds) and findings.size == feeds.size
  proved require every index, finding in findings {
    finding.is_plain(received, feeds[index], @block, @delays)
  }

  proved require @is_ready_for(outlook) and @has_scored(@block, received, feeds)
  proved require has_feeds(outlook, feeds.size)
  proved require if found_quiet is some(quiet) {
    quiet.block.start == 10 * @block and quiet.audible_db >= @setup.pause_db
  }

  // The rules are claimed one at a time, since that's much quicker to prove.
  spec unfollowed = Followed { step: :nothing, quiet: none }
  spec case = @case(outlook, found_quiet, result, untimed(), unfollowed, received, feeds)

  claim case.is_searched() and case.is_settled() and result.joins_as is none
  claim case.spares_pauses()
  claim case.spares_replays()
  claim case.stops_waiting()
  claim case.waits_only_in_doubt()
  claim case.keeps_alarms_through_crashes()
  claim case.reports_a_lasting_quiet()
  claim case.keeps_alarms_through_pauses()
  claim case.matches_only_with_cause()
  claim case.names_only_a_clear_winner()
  claim case.keeps_the_schedule()
  claim case.spares_a_changeover()
  claim case.names_only_by_sound()
  claim if result.delay is some(delay) { @delays.start <= delay < @delays.end }
  claim if result.rival is some(feed) { feed < feeds.size and result.delay is not none }
  claim if result.verdict is :silent { result.delay is none and not result.is_heard }
  claim if result.verdict is :matching and findings[@expected].fit is some(fit) {
    result.delay == fit.delay
  }

  proof waits_for_replays(@log, @reach)
  proof crashes_raise_no_doubt(@log)
  proof on_air_scores_are_plain(self, received, feeds)

  if @rule_on_rivals(outlook, findings, found_quiet, received, feeds) is some(ruling) {
    return ruling
  }

  if @is_off_air { return Ruling { verdict: :off_air } }

  if findings[@expected].fit is some(fit)
      and @is_convincing(fit, found_quiet, received, @expected, feeds)
      and not @ends_alarm_by_pause(fit, findings[@on_air], feeds[@expected]) {
    presence = @presence(found_quiet, fit.is_audible(), received, feeds[@expected], fit.delay)
    if @may_match(presence, found_quiet) {
      return Ruling { verdict: :matching, delay: fit.delay, is_heard: true, presence }
    }
  }

  quiet = found_quiet else return Ruling { verdict: :too_noisy }
  if @is_dead_air(quiet, feeds) and not @is_excused(outlook, quiet, feeds) {
    is_withheld = @doubt.is_raised() and @hush.may_be_short_pause(quiet)
    return Ruling { verdict: if is_withheld { :too_noisy } else { :silent }, is_withheld }
  }

  // A pause doesn't end dead air or a wrong program, since it shows nothing about either.
  held = @followers[@expected].held
  if @on_air == @expected
      and not @is_dead
      and not @is_lasting_quiet()
      and findings[@expected].fit is none
      and quiet.is_shared_pause(feeds[@expected], held else @delays.middle()) {
    presence = @presence(quiet, false, received, feeds[@expected], held else @delays.middle())
    if @may_match(presence, quiet) { return Ruling { verdict: :matching, delay: held, presence } }
  }

  Ruling { verdict: :too_noisy }
}

fn Judge.presence(
  self,
  found_quiet: Quiet?,
  is_audible: Bool,
  received: Track,
  feed: Track,
  delay: Int,
) -> Presence {
  proved require received.holds_view(10 * @block) and feed.holds_view(10 * @block - delay)
  proved require if found_quiet is some(quiet) { quiet.block.start == 10 * @block }

  Presence.of(@block, found_quiet, is_audible, received, feed, delay, @listener.pause_db)
}

// Faint sound may pass for a pause for 10 s, since the audio can't tell whether it's on the air.
// The first second of those isn't counted, as the sound before it still seems to be heard.
const most_faint_blocks = 45

// A breath is under 0.8 s, but with the soft speech beside it, its quiet can measure that much.
const least_shared_frames = 50

// Returns whether a match may rest on what the block shows.
fn Judge.may_match(self, presence: Presence, found_quiet: Quiet?) -> Bool {
  // A pause doesn't renew the time that faint sound is given, or soft speech could match for good.
  if presence is :faint and @faint_count >= most_faint_blocks { return false }

  // In doubt, another station may be on the air, and its breaths are no shared pause.
  if not presence.passes_for_pause() or not @doubt.is_raised() { return true }
  found_quiet is some(quiet) and quiet.stretch.end - quiet.stretch.start >= least_shared_frames
}

// Returns whether a fit shows that its feed is on the air in this very block.
fn Judge.is_convincing(
  self,
  fit: Fit,
  found_quiet: Quiet?,
  received: Track,
  index: Size,
  feeds: [Track],
) -> Bool {
  proved require index < feeds.size and feeds[index].holds_view(10 * @block - fit.delay)
  proved require received.holds_view(10 * @block)
  proved require if found_quiet is some(quiet) { quiet.block.start == 10 * @block }

  feed = feeds[index]
  is_known = @followers[index].held is some(held) and fits.near(held, @delays).has(fit.delay)
  if not is_known and @may_be_early(fit, found_quiet, received, feed) { return false }

  // What's behind a crash of static may be the program from before the dead air.
  if @is_dead and fit.window is :behind and not fit.is_unmistakable() { return false }

  // It takes sound to end dead air. A score doesn't show that, since patterns go on for seconds
  // after the sound stops, while the meter forgets it.
  if @is_dead or @is_lasting_quiet() {
    return fit.is_audible() and @listener.hears_sound_near(@block, received)
  }

  if fit.is_audible() { return true }

  // The fit comes from the seconds around the block. That will do in a pause or a fade, but not for
  // audio that's unknown, or for a steady sound that the receiver lacks.
  if feed.supplied_count(frames_of(@block).earlier(fit.delay)) == 0 { return false }
  quiet = found_quiet else return true
  not fades.is_steady(feed, frames_near(@block).earlier(fit.delay))
    or not quiet.is_dead_air(feed, delays_around(fit.delay, 0), fit.delay)
}

// Returns whether the expected feed's fit would end dead air or a wrong program because of a pause.
// All sound stops and starts much alike, so a pause and its edges can fit any feed that shares it.
fn Judge.ends_alarm_by_pause(self, fit: Fit, on_air: Finding, feed: Track) -> Bool {
  proved require feed.holds_view(10 * @block - fit.delay)

  var sent = frames_of(@block).earlier(fit.delay)
  if @on_air != @expected {
    // Only after the pause can the scores show which feed is on the air beside it.
    sent.end += frames_per_second
    if on_air.top(fit.window) >= fit.score + clear_margin { sent.start -= frames_per_second }
  }

  @has_alarm() and has_pause_in(feed, sent, @listener.pause_db)
}

fn Judge.has_alarm(self) -> Bool { @on_air != @expected or @is_dead or @is_lasting_quiet() }

// Returns whether a new delay may belong to the far side of a quiet. Taking it up before its jump
// would misplace a pause that the jump replays.
fn Judge.may_be_early(self, fit: Fit, found_quiet: Quiet?, received: Track, feed: Track) -> Bool {
  proved require received.holds_view(10 * @block) and feed.holds_view(10 * @block - fit.delay)
  proved require if found_quiet is some(quiet) { quiet.block.start == 10 * @block }

  // Any noise that stops has the pattern of a sentence that ends, and leaves it for seconds.
  if fit.window is :ahead and @listener.falls_quiet_near(@block, received) { return true }
  quiet = found_quiet else return false
  quiet.has_lost_sound(feed, quiet.stretch.earlier(fit.delay))
    and not @listener.hears_sound_near(@block, received)
}

// Returns whether the quiet has gone on too long for anything but the expected feed's pauses to
// excuse it.
fn Judge.is_lasting_quiet(self) -> Bool {
  if @on_air != @expected { return @hush.is_long() }
  if @followers[@expected].held is none { @hush.is_overdue() } else { @hush.is_overlooked(@reach) }
}

fn Judge.is_dead_air(self, quiet: Quiet, feeds: [Track]) -> Bool {
  proved require feeds.size == @followers.size and every feed in feeds {
    feed.holds_views(quiet.block.start, @delays)
      and feed.holds_view(quiet.block.start - @delays.end - @reach)
  }

  proved require @lull.wait().end <= quiet.block.start

  if @is_lasting_quiet() {
    // Until the feed's sound is overdue, the quiet may be its own pause, lengthened by a jump.
    delay = @likely_delay()
    is_overdue = @hush.is_overdue() and @hush.misses_feed
    delays = if is_overdue { delays_around(delay, 0) } else { @delays }
    return quiet.is_dead_air(feeds[@expected], delays, delay)
  }

  @is_missed(quiet, @expected, feeds)
    and (@on_air == @expected or @is_missed(quiet, @on_air, feeds))
    and not @may_be_replay(quiet, feeds[@on_air])
}

// Returns whether a changeover lets the transmitter be off, or on another feed that's pausing, or
// have been so earlier in the quiet.
fn Judge.is_excused(self, outlook: Outlook, quiet: Quiet, feeds: [Track]) -> Bool {
  proved require feeds.size == @followers.size and has_feeds(outlook, feeds.size)
  proved require every feed in feeds { feed.holds_views(quiet.block.start, @delays) }
  claim if not result {
    every index in 30..81 {
      outlook.feeds[index] is some(feed)
        and (feed == @expected or quiet.is_dead_air(feeds[feed], @delays, @placing_delay(feed)))
    }
  }

  claim if outlook.feeds[55] == @expected
      and not outlook.is_changeover()
      and (@hush.misses_feed or quiet.will_lose_sound(feeds[@expected], @delays)) {
    not result
  }

  for allowed in outlook.allowed() {
    feed = allowed else return true
    if feed == @expected { continue }
    if not quiet.is_dead_air(feeds[feed], @delays, @placing_delay(feed)) { return true }
  }

  // No switch explains a quiet that has missed sound since the changeover.
  not @hush.misses_feed and may_be_switch(outlook, quiet, feeds, @delays)
}

// Returns the delay that places the pauses of a feed that isn't expected. Unless it's on the air,
// that's as if it had never been heard.
fn Judge.placing_delay(self, feed: Size) -> Int? {
  if feed == @on_air { return @followers[feed].held }
  if @is_lasting_quiet() { @likely_delay() } else { none }
}

// Returns whether the receiver is quiet where a feed has sound.
fn Judge.is_missed(self, quiet: Quiet, feed: Size, feeds: [Track]) -> Bool {
  proved require feed < feeds.size and feeds[feed].holds_views(quiet.block.start, @delays)

  quiet.is_dead_air(feeds[feed], @delays, @followers[feed].held)
}

// Returns whether one jump could have filled the quiet with pauses from the feed that's on the air.
fn Judge.may_be_replay(self, quiet: Quiet, feed: Track) -> Bool {
  proved require feed.holds_views(quiet.block.start, @delays)
  proved require feed.holds_view(quiet.block.start - @delays.end - @reach)
  proved require @lull.wait().end <= quiet.block.start

  follower = @followers[@on_air]
  held = follower.held else return quiet.may_be_doubled_pause(feed, @delays)
  if @lull.may_be_repeating(quiet) { return true }

  // A jump can't be heard within dead air, and there was none if the feed comes back on time.
  scores = follower.scores else panic("every feed has been scored")
  if @is_dead or fits.is_heard_ahead(scores, held) { return false }

  // The search isn't always centered on the delay, so a jump may land past its end.
  delays = Span { start: @delays.start, end: max(@delays.end, held + @reach + 1) }
  @lull.may_have_jumped(quiet, feed, delays)
}

// Returns none unless another feed is heard in place of what's expected. In a changeover, that's
// excused unless it also beats whatever else is allowed.
fn Judge.rule_on_rivals(
  self,
  outlook: Outlook,
  findings: [Finding],
  found_quiet: Quiet?,
  received: Track,
  feeds: [Track],
) -> Ruling? {
  proved require @can_compare(findings, found_quiet, received, feeds)
  proved require has_feeds(outlook, feeds.size)

  needs_sound = @is_warned or @changed_at is not none or outlook.is_changeover()
  heard = try @best_rival([outlook.expected()], needs_sound, findings, found_quiet, received, feeds)
  wrong = if outlook.is_changeover() {
    @best_rival(outlook.allowed(), needs_sound, findings, found_quiet, received, feeds)
  } else {
    some(heard)
  }

  (feed, fit) = wrong else heard
  excuse: Verdict = if @is_off_air { :off_air } else { :too_noisy }
  verdict: Verdict = if wrong is none { excuse } else { :other_feed(feed) }
  Ruling { verdict, delay: fit.delay, rival: feed, is_heard: true }
}

// Of the feeds that match clearly better than all that's allowed, returns the first of the best.
fn Judge.best_rival(
  self,
  allowed: [Size?],
  needs_sound: Bool,
  findings: [Finding],
  found_quiet: Quiet?,
  received: Track,
  feeds: [Track],
) -> (Size, Fit)? {
  proved require @can_compare(findings, found_quiet, received, feeds)
  proved require every each in allowed {
    if each is some(feed) { feed < feeds.size }
  }

  claim if result is some((feed, fit)) {
    feed < feeds.size
      and findings[feed].fit == fit
      and (every each in allowed { outscores(feed, fit, each, findings) })
      and if needs_sound and @named != feed {
        not feeds[feed].touches_pause(
          10 * @block - fit.delay,
          10 * @block - fit.delay + 10,
          @setup.pause_db,
        )
      }
  }

  var best: (Size, Fit)? = none
  for feed, finding in findings {
    fit = finding.fit else continue
    if best is some((_, leader)) and leader.score >= fit.score { continue }
    if not allowed.all(each => @beats(feed, fit, each, findings, feeds)) { continue }
    if not @is_convincing(fit, found_quiet, received, feed, feeds) { continue }
    if not needs_sound or feed == @named or @is_sounding(fit, received, feed, feeds) {
      best = (feed, fit)
    }
  }

  best
}

// Returns whether a rival's own sound is in this very block. Once changes have begun, it takes that
// to make it a wrong program. A fit's window reaches 6 s through a pause, so it may have the old
// feed's last words in it, or the first words of a feed whose change has yet to be given.
fn Judge.is_sounding(self, fit: Fit, received: Track, rival: Size, feeds: [Track]) -> Bool {
  proved require rival < feeds.size and feeds[rival].holds_view(10 * @block - fit.delay)
  proved require received.holds_view(10 * @block)

  // Beside those words, another station can pass for the feed by chance.
  scores = @followers[rival].scores else panic("a feed that fits has been scored")
  (fit.is_unmistakable() or (fit.is_audible() and fit.is_surrounded(scores)))
    and not has_pause_in(feeds[rival], frames_of(@block).earlier(fit.delay), @listener.pause_db)
    and @listener.hears_sound_near(@block, received)
}

const clear_margin = 20

// Returns whether a rival's fit is clearly better than an allowed feed's, or than an idle feed's if
// the transmitter may be off.
fn Judge.beats(
  self,
  rival: Size,
  fit: Fit,
  allowed: Size?,
  findings: [Finding],
  feeds: [Track],
) -> Bool {
  proved require every track in feeds { track.holds_views(10 * @block, @delays) }
  proved require @delays.start <= fit.delay < @delays.end
  claim if result { outscores(rival, fit, allowed, findings) }

  feed = allowed else return fit.score >= clear_margin
    and not is_idle(fit.window.frames(@block), feeds[rival], fit.delay, @listener.pause_db)
  held = if feed == @expected or feed == @on_air { @followers[feed].held } else { none }
  rival != feed
    and is_clearly_better(fit, findings[feed])
    and @is_fair(fit, feeds[rival], feeds[feed], held)
    and not @is_shared(fit, feeds[rival], feeds[feed], held)
}

fn is_clearly_better(rival: Fit, expected: Finding) -> Bool {
  // Feeds often share a tune before they part, and a window sees the parting seconds ahead.
  if expected.fit is some(fit) and rival.nearby < fit.nearby + clear_margin / 2 { return false }
  rival.score >= expected.top(rival.window) + clear_margin
}

// The expected feed can't lose a comparison for audio that it didn't supply, since that may have
// been the same as its rival's.
fn Judge.is_fair(self, fit: Fit, rival: Track, expected: Track, held: Int?) -> Bool {
  proved require rival.holds_view(10 * @block - fit.delay)
  proved require expected.holds_views(10 * @block, @delays)
    and @delays.start <= fit.delay < @delays.end
  proved require if held is some(delay) { @delays.start <= delay < @delays.end }

  span = fit.window.frames(@block)
  expected_delay = held else fit.delay
  4 * expected.supplied_count(span.earlier(expected_delay))
    >= 3 * rival.supplied_count(span.earlier(fit.delay))
}

// Feeds may share just a jingle, so they're also compared for this many blocks on each side.
const side_blocks = 10

// Returns whether the expected feed has its rival's audio: in the fit's window at any delay, or on
// one side of the block at the delay last heard.
fn Judge.is_shared(self, fit: Fit, rival: Track, expected: Track, held: Int?) -> Bool {
  proved require rival.holds_view(10 * @block - fit.delay)
  proved require expected.holds_views(10 * @block, @delays)
    and @delays.start <= fit.delay < @delays.end
  proved require if held is some(delay) { @delays.start <= delay < @delays.end }

  pause_db = @listener.pause_db
  if held is some(delay) {
    for first in [@block + 1 - side_blocks, @block] {
      side = Span { start: first * block_frames, end: (first + side_blocks) * block_frames }
      if is_twin(side, rival, fit.delay, expected, fits.near(delay, @delays), pause_db) {
        return true
      }
    }
  }

  is_twin(fit.window.frames(@block), rival, fit.delay, expected, @delays, pause_db)
}
