// Keeps the changes of what's expected on the air, until they're too far past to matter.

// No switch is exact, so a changeover lasts for 5 s on each side of its change.
pub const changeover_blocks = 25

// The 6 s that are in view behind a block may have the end of a changeover in them.
pub const recent_blocks = 55

// What's expected in each block from 11 s before one block until 5 s after it: a feed, or none.
pub data Outlook { feeds: [Size?; 81] }

// Returns what's expected so many blocks later, or earlier if that's negative.
pub fn Outlook.at(self, offset: Int) -> Size? {
  require -recent_blocks <= offset <= changeover_blocks

  @feeds[offset + recent_blocks]
}

pub fn Outlook.expected(self) -> Size? { @at(0) }

pub fn Outlook.is_changeover(self) -> Bool {
  any offset in -changeover_blocks..=changeover_blocks { @at(offset) != @expected() }
}

// Returns what a transmitter that follows the schedule may be on. That's just what's expected,
// unless the block is in a changeover.
pub fn Outlook.allowed(self) -> List<Size?> {
  var found = List<Size?>()
  for offset in -changeover_blocks..=changeover_blocks { found.push_unique(@at(offset)) }
  found
}

pub data Change { feed: Size? }

pub type Schedule {
  // The block whose outlook is next.
  pub readonly block: Size = 0,
  // What was expected just before that outlook begins.
  earlier: Size?,
  // By the block in which they take effect. One that has no effect is kept too, since a change
  // that's given later may come before it.
  changes: Map<Int, Change> = Map(),
}

pub fn Schedule.new(first_feed: Size) -> Schedule { Schedule { earlier: first_feed } }

// Says what's expected from a block on. No outlook that has been taken may have that block in it.
pub fn Schedule.change(edit self, block: Size, feed: Size?) {
  require @block == 0 or block >= @block + changeover_blocks

  @changes[block] = Change { feed }
}

// Returns the next block's outlook, and moves on.
pub fn Schedule.take_next(edit self) -> Outlook {
  first = @block - recent_blocks
  var outlook = Outlook { feeds: [none; 81] }, feed = @earlier
  for index in 0..outlook.feeds.size {
    if @changes.get(first + index) is some(change) { feed = change.feed }
    outlook.feeds[index] = feed
  }

  @earlier = outlook.feeds[0]
  @changes.swap_remove(first)
  @block += 1
  outlook
}
