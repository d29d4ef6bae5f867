// Scores how well one feed's patterns agree with the received ones, at every delay in a range.
part proofs/scores

import ./frames { Frame, Span, Track, band_count, pattern_length }

// The received audio is judged in blocks of 200 ms.
pub const block_frames = 10

// A block is judged by the 6 s on either side of it.
pub const view_blocks = 30

pub fn frames_of(block: Int) -> Span {
  Span { start: block * block_frames, end: (block + 1) * block_frames }
}

// The blocks that a score covers, counted from the one that's being judged. Beside a jump or a
// change of program, only one side of a block agrees with it, so each side has its own window.
pub table Window | start: Int       | end: Int {
  behind         | 1 - view_blocks  | 1
  around         | -view_blocks / 2 | view_blocks / 2
  ahead          | 0                | view_blocks
}

pub fn Window.frames(self, block: Int) -> Span {
  Span { start: (block + @start) * block_frames, end: (block + @end) * block_frames }
}

// The second that has the block in its middle.
const nearby = Span { start: -2, end: 3 }

pub fn frames_near(block: Int) -> Span {
  Span { start: (block + nearby.start) * block_frames, end: (block + nearby.end) * block_frames }
}

// The share of a feed's pattern that was found in the received audio, in percent. A clean copy
// scores about 90, and unrelated audio about 0.
pub type Score = Int

// Sums over frames: the feed's pattern times the received one, and times itself.
data Overlap { shared: Int = 0, whole: Int = 0 }

const frame_weight = pattern_length * pattern_length

// A window with less pattern than this can't score in full. Otherwise one word between two pauses
// would match any other word.
const least_evidence = view_blocks * block_frames * frame_weight / 2

// How much the wider score counts in a nearby one.
const prior_weight = 5 * frame_weight

pub type Scores {
  pub readonly delays: Span,
  pub readonly block: Int,
  // For each boundary between the blocks in view, the running total at each delay. So a window's
  // sums are one subtraction, and each block is multiplied out once.
  totals: Deque<List<Overlap>>,
  first_block: ProofOnly<Int>,
}
  claim every row in @totals { row.size == @delays.end - @delays.start }

// Scores a block. Both tracks have to reach to the end of its view, unless they're over.
pub fn Scores.new(delays: Span, block: Int, received: Track, feed: Track) -> Scores {
  proved require received.holds_view(10 * block) and feed.holds_views(10 * block, delays)
  claim result.delays == delays and result.block == block
  claim result.is_true_to(received, feed)

  var scores = Scores { delays, block, totals: Deque(), first_block: proof_only(block) }
  scores.totals.push_back(List.filled(delays.end - delays.start, Overlap {}))
  for added in block + Window.behind.start..block + Window.ahead.end {
    invariant scores.first_block == block and scores.totals.size == added - block + 30

    scores.add(added, received, feed)
  }

  scores
}

// Moves on to the next block.
pub fn Scores.advance(edit self, received: Track, feed: Track) {
  proved require received.holds_view(10 * @block + 10)
    and feed.holds_views(10 * @block + 10, @delays)
  proved require @is_true_to(received, feed)
  claim @delays == old @delays and @block == old @block + 1 and @is_true_to(received, feed)

  @add(@block + Window.ahead.end, received, feed)
  @totals.pop_front()
  @block += 1
}

pub fn Scores.at(self, window: Window, delay: Int) -> Score {
  claim result == @exact(window, delay)

  overlap = @overlap(window.start, window.end, delay)
  100 * overlap.shared / max(overlap.whole, least_evidence)
}

// Scores just the second around the block. Where the feed pauses and gives nothing to go by, this
// is the `wider` score.
pub fn Scores.nearby_at(self, delay: Int, wider: Score) -> Score {
  overlap = @overlap(nearby.start, nearby.end, delay)
  (100 * overlap.shared + wider * prior_weight) / (overlap.whole + prior_weight)
}

fn Scores.overlap(self, start: Int, end: Int, delay: Int) -> Overlap {
  before = @totals[start - Window.behind.start][delay - @delays.start]
  after = @totals[end - Window.behind.start][delay - @delays.start]
  Overlap { shared: after.shared - before.shared, whole: after.whole - before.whole }
}

fn Scores.add(edit self, block: Int, received: Track, feed: Track) {
  proved require received.holds(10 * block, 10 * block + 10)
  proved require feed.holds(10 * block - (@delays.end - 1), 10 * block + 10 - @delays.start)

  spec first = block + 1 - old @totals.size

  proved require @origin() <= 10 * block and @has_totals(first, received, feed)
  claim @totals.size == old @totals.size + 1 and @has_totals(first, received, feed)

  var totals = copy @totals[@totals.size - 1]
  span = frames_of(block)
  for index in span.start..span.end {
    heard = received.at(index)
    if heard.level is none { continue }
    for offset in 0..totals.size {
      invariant every each, total in totals {
        total.is_sum(received, feed, @origin(), index + Int(each < offset), @delays.start + each)
      }

      sent = feed.at(index - @delays.start - offset)
      totals[offset].shared += product(heard, sent)
      totals[offset].whole += product(sent, sent)
    }
  }

  @totals.push_back(totals)
}

pub fn product(first: Frame, second: Frame) -> Int {
  claim result == plain_product(first, second)

  var sum = 0
  for band in 0..band_count { sum += Int(first.pattern[band]) * Int(second.pattern[band]) }
  sum
}

// What a feed scores at a delay, in one of a block's windows. This is worked
// out from the streams' whole histories, with no running totals.
pub spec fn plain_score(
  received: Track,
  feed: Track,
  block: Int,
  window: Window,
  delay: Int,
) -> Int {
  opaque

  sums = plain_sums(received, feed, 10 * (block + window.start), 10 * (block + window.end), delay)
  100 * sums.shared / max(sums.whole, 150 * 127 * 127)
}

spec data Sums { shared: Int, whole: Int }

spec fn plain_sums(received: Track, feed: Track, start: Int, end: Int, delay: Int) -> Sums {
  decreases end - start

  if end <= start { return Sums { shared: 0, whole: 0 } }
  before = plain_sums(received, feed, start, end - 1, delay)
  if not received.is_supplied(end - 1) { return before }
  (heard, sent) = (received.frame(end - 1), feed.frame(end - 1 - delay))
  Sums {
    shared: before.shared + plain_product(heard, sent),
    whole: before.whole + plain_product(sent, sent),
  }
}

spec fn plain_product(first: Frame, second: Frame) -> Int {
  opaque

  var sum = 0
  for band in 0..6 { sum += Int(first.pattern[band]) * Int(second.pattern[band]) }
  sum
}
