// Proves that the running totals give the plain scores.
part of scores

// The same as `at`, but it can't panic.
pub spec fn Scores.exact(self, window: Window, delay: Int) -> Int {
  (before, after) = (@total(window.start + 29, delay), @total(window.end + 29, delay))
  100 * (after.shared - before.shared) / max(after.whole - before.whole, 150 * 127 * 127)
}

spec fn Scores.total(self, row: Int, delay: Int) -> Overlap {
  if 0 <= row < @totals.size and 0 <= delay - @delays.start < @totals[row].size {
    @totals[row][delay - @delays.start]
  } else {
    Overlap {}
  }
}

// The frame at which the totals began.
spec fn Scores.origin(self) -> Int { 10 * @first_block - 290 }

spec fn Overlap.is_sum(
  self,
  received: Track,
  feed: Track,
  start: Int,
  end: Int,
  delay: Int,
) -> Bool {
  sums = plain_sums(received, feed, start, end, delay)
  @shared == sums.shared and @whole == sums.whole
}

// Whether each row of totals runs up to the start of a block, counting from the block `first`.
spec fn Scores.has_totals(self, first: Int, received: Track, feed: Track) -> Bool {
  every row in 0..@totals.size {
    every offset, total in @totals[row] {
      total.is_sum(received, feed, @origin(), 10 * (first + row), @delays.start + offset)
    }
  }
}

// Whether the totals are those of these tracks, and later audio can't change that.
pub spec fn Scores.is_true_to(self, received: Track, feed: Track) -> Bool {
  @totals.size == 60
    and @origin() <= 10 * @block - 290
    and @has_totals(@block - 29, received, feed)
    and received.is_settled(10 * @block + 300)
    and feed.is_settled(10 * @block + 300 - @delays.start)
}

proof fn sums_split(received: Track, feed: Track, start: Int, middle: Int, end: Int, delay: Int) {
  require start <= middle <= end

  spec whole = plain_sums(received, feed, start, end, delay)
  spec before = plain_sums(received, feed, start, middle, delay)
  spec after = plain_sums(received, feed, middle, end, delay)
  claim whole.shared == before.shared + after.shared and whole.whole == before.whole + after.whole

  decreases end - middle

  if middle < end { sums_split(received, feed, start, middle, end - 1, delay) }
}

pub proof fn scores_are_plain(scores: Scores, received: Track, feed: Track) {
  require scores.is_true_to(received, feed)
  claim every window: Window {
    every delay in scores.delays.start..scores.delays.end {
      scores.exact(window, delay) == plain_score(received, feed, scores.block, window, delay)
    }
  } by {
    // A window's sums are the totals at its end, less those at its start.
    sums_split(
      received,
      feed,
      scores.origin(),
      10 * (scores.block + window.start),
      10 * (scores.block + window.end),
      delay,
    )
  }
}

proof fn sums_last(
  received: Track,
  feed: Track,
  later_received: Track,
  later_feed: Track,
  start: Int,
  end: Int,
  delay: Int,
) {
  require later_received.continues(received) and received.is_settled(end)
  require later_feed.continues(feed) and feed.is_settled(end - delay)
  claim plain_sums(later_received, later_feed, start, end, delay)
    == plain_sums(received, feed, start, end, delay)
  decreases end - start

  if start < end {
    sums_last(received, feed, later_received, later_feed, start, end - 1, delay)
  }
}

pub proof fn scores_last(
  scores: Scores,
  received: Track,
  feed: Track,
  later_received: Track,
  later_feed: Track,
) {
  require later_received.continues(received) and later_feed.continues(feed)
  require scores.is_true_to(received, feed)
  claim scores.is_true_to(later_received, later_feed)

  prove every row in 0..60 {
    every offset, total in scores.totals[row] {
      total.is_sum(
        later_received,
        later_feed,
        scores.origin(),
        10 * (scores.block - 29 + row),
        scores.delays.start + offset,
      )
    }
  } by {
    sums_last(
      received,
      feed,
      later_received,
      later_feed,
      scores.origin(),
      10 * (scores.block - 29 + row),
      scores.delays.start + offset,
    )
  }
}
