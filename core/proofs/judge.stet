// What the judge's proofs carry from one block to the next.
part of judge

// Whether the scores, if there are any, are these tracks' for these delays and this block.
spec fn Follower.has_scored(self, delays: Span, block: Int, received: Track, feed: Track) -> Bool {
  if @scores is some(scores) {
    scores.delays == delays and scores.block == block and scores.is_true_to(received, feed)
  }
}

pub spec fn Judge.has_scored(self, block: Int, received: Track, feeds: [Track]) -> Bool {
  feeds.size == @followers.size and every index, follower in @followers {
    follower.has_scored(@delays, block, received, feeds[index])
  }
}

// Neither more audio nor forgetting old audio makes the judge's memory wrong.
pub proof fn memory_lasts(
  judge: Judge,
  received: Track,
  feeds: [Track],
  later_received: Track,
  later_feeds: [Track],
) {
  require later_received.continues(received) and all_continue(later_feeds, feeds)
  require judge.has_scored(judge.block - 1, received, feeds)
  claim judge.has_scored(judge.block - 1, later_received, later_feeds)

  prove every index, follower in judge.followers {
    if follower.scores is some(scores) { scores.is_true_to(later_received, later_feeds[index]) }
  } by {
    if follower.scores is some(scores) {
      scores_last(scores, received, feeds[index], later_received, later_feeds[index])
    }
  }
}
