// Tells when the delay is in doubt. A feed whose delay has left the search sounds just like an
// unknown station, so its pauses can't be placed.
import ./frames { Span, Track, pattern_length }
import ./scores { block_frames, frames_near, frames_of, product }
import ./silence { Quiet, count_sound, least_dead_frames }

// It takes 10 s of sound that matches no feed to raise a doubt, and 2 s of a feed to end it.
const doubtful_frames = 500
const sure_blocks = 10

// In dead air, under 2 s of sound is taken for a crash of static. That's too little to match.
const crash_frames = 100

pub type Doubt {
  // For how many blocks of sound in a row a feed has been heard.
  pub readonly heard_count: Size = 0,
  // The frames of sound that have matched no feed since that was last enough, or a block was
  // silent.
  pub readonly unmatched_count: Size = 0,
  // Whether a block has been silent since a feed was last heard for long enough.
  pub readonly follows_alarm: Bool = false,
}

pub fn Doubt.new() -> Doubt { Doubt {} }

pub fn Doubt.is_raised(self) -> Bool { @unmatched_count >= doubtful_frames }

// Takes in a block of sound in which a feed was heard.
pub fn Doubt.add_heard(edit self) {
  @heard_count += 1
  if @heard_count >= sure_blocks { (@unmatched_count, @follows_alarm) = (0, false) }
}

// Takes in a block in which no feed was heard, with the frames of it that should have matched.
pub fn Doubt.add_unheard(edit self, frame_count: Size) {
  (@heard_count, @unmatched_count) = (0, @unmatched_count + frame_count)
}

// Takes in a block that's labeled silent, which ends any doubt.
pub fn Doubt.add_silent(edit self) { self = Doubt { follows_alarm: true } }

// Takes in a quiet block. After an alarm, crashes mustn't add up even if the quiets between them
// can't be labeled silent, as when the studio pauses. A quiet of 2 s may measure a block short.
pub fn Doubt.add_quiet(edit self, quiet: Quiet) {
  is_long = quiet.stretch.end - quiet.stretch.start >= least_dead_frames - block_frames
  if is_long and @follows_alarm and @unmatched_count < crash_frames { @unmatched_count = 0 }
}

// Counts the frames of a block in which a working transmitter would show the feed's delay.
pub fn telling_count(block: Int, feed: Track, delay: Int, pause_db: Int) -> Size {
  proved require feed.holds_view(10 * block - delay)
  claim result <= 10

  sent = frames_of(block).earlier(delay)
  is_tone = count_sound(feed, sent, pause_db, 1) > 0
    and is_unchanging(feed, frames_near(block).earlier(delay))
  if is_tone { 0 } else { feed.supplied_count(sent) }
}

// A tone has under this share of a full pattern, in percent. Speech, music and applause have a
// third or more. Levels wouldn't tell them apart, since compressed music is as level as a tone.
const tone_percent = 20

fn is_unchanging(feed: Track, span: Span) -> Bool {
  proved require feed.holds(span.start, span.end)

  var strength = 0
  for index in span.start..span.end { strength += product(feed.at(index), feed.at(index)) }
  100 * strength < tone_percent * feed.supplied_count(span) * pattern_length * pattern_length
}
