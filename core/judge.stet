// Gives each block of the received audio a verdict, and remembers the delays from one to the next.
import ./fits { Finding }
import ./frames { Span, Track }
import ./scores { Scores, block_frames, frames_of, view_blocks }
import ./timeline { Verdict }

// A block's verdict, and the delay in frames of the feed that was heard in it.
pub data Ruling { verdict: Verdict, delay: Int? = none }

type Follower {
  // The delay at which this feed was last heard.
  held: Int? = none,
  // These are none until a block has been judged.
  scores: Scores? = none,
}

pub type Judge {
  // The block that's to be judged next.
  pub readonly block: Size = 0,
  expected: Size,
  // The delays that are searched.
  delays: Span,
  followers: List<Follower>,
}

// Searches the delays that are within `reach` frames of `guess`.
pub fn Judge.new(feed_count: Size, expected: Size, guess: Int, reach: Size) -> Judge {
  require expected < feed_count

  Judge {
    expected,
    delays: Span { start: guess - reach, end: guess + reach + 1 },
    followers: List.filled(feed_count, Follower {}),
  }
}

// Returns the received frames on which the next verdict depends.
pub fn Judge.view(self) -> Span {
  Span { start: (@block - view_blocks) * block_frames, end: (@block + view_blocks) * block_frames }
}

// Returns the frames of each feed on which the next verdict depends.
pub fn Judge.feed_view(self) -> Span {
  Span { start: @view().start - @delays.end, end: @view().end - @delays.start }
}

// Judges the next block. Each track has to reach the end of its view, unless it's over.
pub fn Judge.judge_next(edit self, received: Track, feeds: [Track]) -> Ruling {
  findings = @search(received, feeds)
  ruling = @decide(findings)
  if ruling.delay is some(delay) { @followers[@expected].held = delay }
  @block += 1
  ruling
}

fn Judge.search(edit self, received: Track, feeds: [Track]) -> List<Finding> {
  var findings = List<Finding>()
  for index, feed in feeds {
    edit follower = @followers[index]
    if edit follower.scores is some(scores) {
      scores.advance(received, feed)
      findings.push(fits.find(scores, follower.held))
    } else {
      scores = Scores.new(@delays, @block, received, feed)
      findings.push(fits.find(scores, follower.held))
      follower.scores = scores
    }
  }

  findings
}

fn Judge.decide(self, findings: [Finding]) -> Ruling {
  if findings[@expected].fit is some(fit) { return Ruling { verdict: :matching, delay: fit.delay } }
  Ruling { verdict: :too_noisy }
}
