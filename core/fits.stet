// Picks the delay, if there is one, at which a feed is really heard in a block.
import ./frames { Span, Track }
import ./scores { Score, Scores, Window, plain_score }

// A delay, in frames, at which a feed is heard.
pub data Fit {
  delay: Int,
  window: Window,
  score: Score,
  // The score for just the second around the block. It's 0 if the feed is pausing there.
  nearby: Score,
}

pub data Finding {
  fit: Fit?,
  // For each window, the feed's top score at any delay, even if that may be chance.
  tops: [Score; 3],
}

pub fn Finding.top(self, window: Window) -> Score { @tops[Int(window)] }

// What it takes to believe in a delay. Some delays score well by chance, above all in music with a
// beat, so one has to `lead` all the others, or else score `in_full`, as each repeat of an interval
// signal does.
data Standard { lead: Int, in_full: Score }

// A new delay is the best of about a thousand. A known one needs far less, which is what carries it
// through a fade.
const for_new_delay = Standard { lead: 25, in_full: 85 }
const for_held_delay = Standard { lead: 12, in_full: 70 }

// Even noise scores the first of these at some delay, and unrelated speech up to about the second.
const least_runner_up = 15
const usual_runner_up = 34

// Delays within this many frames of a peak are its own slopes.
const peak_radius = 8

// A known delay may move by this many frames in a block, and trail the top score by this much.
const drift_frames = 2
const held_slack = 10

// A window that scores well may still reach across the edge of a fade or a jump.
const least_nearby_score = 25

// A crash of static reaches that about once in 100 times, but stays well short of this.
const sure_nearby_score = 50

// Looks for the feed near the delay at which it was last heard, which is `held`, and everywhere
// else.
pub fn find(scores: Scores, held: Int?) -> Finding {
  claim result.is_true_to(scores)

  peaks = [
    best_fit(scores, :behind, scores.delays),
    best_fit(scores, :around, scores.delays),
    best_fit(scores, :ahead, scores.delays),
  ]

  var best: Fit? = none, best_rank = 0
  for peak in peaks {
    if held is some(delay) {
      kept = best_fit(scores, peak.window, near(delay, scores.delays))

      // The bonus keeps the delay from hopping between the repeats of a loop.
      rank = kept.score + kept.nearby + 2 * held_slack
      is_top = kept.score >= peak.score - held_slack
      if is_top and rank > best_rank and kept.meets(for_held_delay, scores) {
        (best, best_rank) = (kept, rank)
      }
    }

    rank = peak.score + peak.nearby
    if rank > best_rank and peak.meets(for_new_delay, scores) { (best, best_rank) = (peak, rank) }
  }

  Finding { fit: best, tops: [peaks[0].score, peaks[1].score, peaks[2].score] }
}

pub spec fn Fit.is_true_to(self, scores: Scores) -> Bool {
  scores.delays.has(@delay) and @score == scores.exact(@window, @delay)
}

pub spec fn Finding.is_true_to(self, scores: Scores) -> Bool {
  (if @fit is some(fit) { fit.is_true_to(scores) }) and every window: Window {
    every delay in scores.delays.start..scores.delays.end {
      scores.exact(window, delay) <= @top(window)
    }
  }
}

// The same, for the scores that the streams' whole histories give a block.
pub spec fn Finding.is_plain(self, received: Track, feed: Track, block: Int, delays: Span) -> Bool {
  (if @fit is some(fit) {
    delays.has(fit.delay) and fit.score == plain_score(received, feed, block, fit.window, fit.delay)
  })
    and every window: Window {
      every delay in delays.start..delays.end {
        plain_score(received, feed, block, window, delay) <= @top(window)
      }
    }
}

// Returns whether no other delay would do as well, as one would in a loop.
pub fn Fit.is_unique(self, scores: Scores) -> Bool { @lead(scores) >= for_held_delay.lead }

// Returns whether the feed is heard near a delay, and at no other, in the 6 s after the block.
pub fn is_heard_ahead(scores: Scores, delay: Int) -> Bool {
  claim if result {
    any heard in max(delay - 2, scores.delays.start)..min(delay + 3, scores.delays.end) {
      scores.exact(:ahead, heard) >= 27
    }
  }

  best_fit(scores, :ahead, near(delay, scores.delays)).is_unique(scores)
}

fn Fit.meets(self, standard: Standard, scores: Scores) -> Bool {
  @covers_block(scores) and (@score >= standard.in_full or @lead(scores) >= standard.lead)
}

// Returns how far this is ahead of the best delay that isn't near it. A lead over a high score
// counts for less, since chance scores scatter more widely in such a program.
fn Fit.lead(self, scores: Scores) -> Int {
  claim result <= max(0, @score - 15)

  var runner_up = least_runner_up
  for other in scores.delays.start..scores.delays.end {
    if (other - @delay).abs() > peak_radius {
      runner_up = max(runner_up, scores.at(@window, other))
    }
  }

  (@score - runner_up) * usual_runner_up / max(runner_up, usual_runner_up)
}

// Returns whether the feed's sound is in the block, and it isn't just a pause near such sound.
pub fn Fit.is_audible(self) -> Bool { @nearby >= least_nearby_score }

// Returns whether the second around the block is too like the feed to be a burst of noise.
pub fn Fit.is_unmistakable(self) -> Bool { @nearby >= sure_nearby_score }

// Returns whether the feed is heard both before the block and after it, however weakly.
pub fn Fit.is_surrounded(self, scores: Scores) -> Bool {
  min(scores.at(:behind, @delay), scores.at(:ahead, @delay)) >= least_nearby_score
}

fn Fit.covers_block(self, scores: Scores) -> Bool {
  scores.nearby_at(@delay, @score) >= max(least_nearby_score, @score / 2)
}

// Of delays with the same score, it takes the one that's nearest to the middle of the range.
fn best_fit(scores: Scores, window: Window, delays: Span) -> Fit {
  require delays.start < delays.end
  claim result.window == window and delays.has(result.delay)
  claim result.score == scores.exact(window, result.delay)
  claim every delay in delays.start..delays.end { scores.exact(window, delay) <= result.score }

  middle = delays.middle()
  var delay = middle, score = scores.at(window, middle)
  for other in delays.start..delays.end {
    other_score = scores.at(window, other)
    is_nearer = (other - middle).abs() < (delay - middle).abs()
    if other_score > score or (other_score == score and is_nearer) {
      (delay, score) = (other, other_score)
    }
  }

  Fit { delay, window, score, nearby: scores.nearby_at(delay, 0) }
}

// Returns the delays to which a known one may have drifted.
pub fn near(delay: Int, limits: Span) -> Span {
  Span {
    start: max(delay - drift_frames, limits.start),
    end: min(delay + drift_frames + 1, limits.end),
  }
}
