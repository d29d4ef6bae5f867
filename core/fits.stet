// Picks the delay, if there is one, at which a feed is really heard in a block.
import ./frames { Span }
import ./scores { Score, Scores, Window }

// A delay, in frames, at which a feed is heard.
pub data Fit {
  delay: Int,
  window: Window,
  score: Score,
  // The score for just the second around the block.
  nearby: Score,
}

pub data Finding {
  fit: Fit?,
  // For each window, the feed's top score at any delay, even if that may be chance.
  tops: [Score; 3],
}

pub fn Finding.top(self, window: Window) -> Score { @tops[Int(window)] }

// A new delay is the best of about a thousand, and some of those score well by chance, above all in
// music with a beat. So it has to lead the others by this much...
const least_lead = 25
const least_runner_up = 15

// ...or score this much, as every repeat of an interval signal does.
const certain_score = 80

// Delays within this many frames of a peak are its own slopes.
const peak_radius = 8

// A known delay needs far less, which is what carries it through a fade.
const least_held_score = 30

// It may move by this many frames in a block, and trail the top score by this much.
const drift_frames = 2
const held_slack = 10

// A window that scores well may still reach across the edge of a fade or a jump.
const least_nearby_score = 25

// Looks for the feed near the delay at which it was last heard, which is `held`, and everywhere
// else.
pub fn find(scores: Scores, held: Int?) -> Finding {
  var finding = Finding { fit: none, tops: [0; 3] }, best_rank = 0
  for window in Window.all {
    peak = best_fit(scores, window, scores.delays)
    finding.tops[Int(window)] = peak.score

    if held is some(delay) {
      kept = best_fit(scores, window, near(delay, drift_frames, scores.delays))

      // The bonus keeps the delay from hopping between the repeats of a loop.
      rank = kept.score + kept.nearby + 2 * held_slack
      is_good = kept.score >= max(least_held_score, peak.score - held_slack)
      if is_good and kept.covers_block() and rank > best_rank {
        (finding.fit, best_rank) = (kept, rank)
      }
    }

    rank = peak.score + peak.nearby
    if rank > best_rank and peak.covers_block() {
      if peak.score >= certain_score or stands_out(scores, peak) {
        (finding.fit, best_rank) = (peak, rank)
      }
    }
  }

  finding
}

// Returns whether no delay far from this one comes close to its score.
pub fn stands_out(scores: Scores, fit: Fit) -> Bool {
  var runner_up = least_runner_up
  for delay in scores.delays.start..scores.delays.end {
    if (delay - fit.delay).abs() > peak_radius {
      runner_up = max(runner_up, scores.at(fit.window, delay))
    }
  }

  fit.score >= runner_up + least_lead
}

fn Fit.covers_block(self) -> Bool { @nearby >= max(least_nearby_score, @score / 2) }

// Of delays with the same score, it takes the one that's nearest to the middle of the range.
fn best_fit(scores: Scores, window: Window, delays: Span) -> Fit {
  require delays.start < delays.end

  middle = delays.middle()
  var delay = middle, score = scores.at(window, middle)
  for other in delays.start..delays.end {
    other_score = scores.at(window, other)
    is_nearer = (other - middle).abs() < (delay - middle).abs()
    if other_score > score or (other_score == score and is_nearer) {
      (delay, score) = (other, other_score)
    }
  }

  Fit { delay, window, score, nearby: scores.nearby_at(delay, score) }
}

fn near(delay: Int, radius: Int, limits: Span) -> Span {
  Span { start: max(delay - radius, limits.start), end: min(delay + radius + 1, limits.end) }
}
