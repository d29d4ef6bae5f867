import random

fn random_track(seed: Int, size: Size) -> Track {
  var rng = random.new(seed), track = Track.new()
  for _ in 0..size {
    var frame = Frame { level: -20, pattern: [0; band_count] }
    for edit band in frame.pattern { band = i8(rng.between(-90, 90)) }
    track.push(frame)
  }

  track
}

// Works a score out from the frames `from..to`, with no running totals.
fn plain_score(received: Track, feed: Track, from: Int, to: Int, delay: Int) -> Int {
  var shared = 0, whole = 0
  for index in max(from, 0)..min(to, received.end()) {
    for band in 0..6 {
      sent = Int(feed.at(index - delay).pattern[band])
      shared += sent * Int(received.at(index).pattern[band])
      whole += sent * sent
    }
  }

  100 * shared / max(whole, 150 * 127 * 127)
}

test "running totals give the plain scores, up to both ends of the audio" (seed: u8, size: u8) {
  received = random_track(seed, 2 * Int(size))
  feed = random_track(seed, 300)
  var scores = Scores.new(Span { start: -2, end: 2 }, 0, received, feed)
  for at in 0..500 by 10 {
    for delay in -2..2 {
      expect scores.at(:behind, delay) == plain_score(received, feed, at - 290, at + 10, delay)
      expect scores.at(:around, delay) == plain_score(received, feed, at - 150, at + 150, delay)
      expect scores.at(:ahead, delay) == plain_score(received, feed, at, at + 300, delay)
    }

    scores.advance(received, feed)
  }
}

test "a short scrap can't score in full" {
  scrap = random_track(1, 20)
  expect 10 < Scores.new(Span { start: 0, end: 1 }, 0, scrap, scrap).at(:ahead, 0) < 17
}

test "the nearby score is the wider one where the feed has no pattern" {
  (received, feed) = (random_track(1, 300), random_track(1, 100))
  expect Scores.new(Span { start: 0, end: 1 }, 15, received, feed).nearby_at(0, 40) == 40
  expect Scores.new(Span { start: 0, end: 1 }, 5, received, feed).nearby_at(0, 40) > 90
}
