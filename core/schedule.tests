type Block = Int where 0 <= it <= 120
type Feed = Int where 0 <= it <= 2
data Given { block: Block, feed: Feed? }

// Of the latest changes up to a block, the one that was given last says what's expected.
fn plainly_expected(changes: [Given], block: Int) -> Size? {
  var found = Given { block: 0, feed: 1 }
  for change in changes {
    if found.block <= change.block <= block { found = change }
  }

  found.feed.map(feed => Size(feed))
}

test "an outlook has what a plain search finds, whatever the order of the changes" (
  changes: [Given; 8],
) {
  var schedule = Schedule.new(1)
  for change in changes {
    schedule.change(change.block, change.feed.map(feed => Size(feed)))
  }

  for block in 0..180 {
    outlook = schedule.take_next()
    for offset in -55..=25 {
      expect outlook.at(offset) == plainly_expected(changes, block + offset)
    }
  }

  // They have all passed.
  expect schedule.changes.is_empty()
}
