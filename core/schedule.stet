// Keeps the changes of what's expected on the air, until they're too far past to matter.

// No switch is exact, so a changeover lasts for 5 s on each side of its change.
pub const changeover_blocks = 25

// The 6 s that are in view behind a block may have the end of a changeover in them.
pub const recent_blocks = 55

// A transmitter may switch 4 s early, and that's in view 6 s before.
pub const warning_blocks = 50

// What's expected in each block from 11 s before one block until 5 s after it: a feed, or none.
pub data Outlook { feeds: [Size?; 81] }

// Returns what's expected so many blocks later, or earlier if that's negative.
pub fn Outlook.at(self, offset: Int) -> Size? {
  require -recent_blocks <= offset <= changeover_blocks

  @feeds[offset + recent_blocks]
}

pub fn Outlook.expected(self) -> Size? { @at(0) }

pub fn Outlook.is_changeover(self) -> Bool {
  claim result == any index in 30..81 { @feeds[index] != @feeds[55] }

  any offset in -changeover_blocks..=changeover_blocks { @at(offset) != @expected() }
}

// Returns what a transmitter that follows the schedule may be on. That's just what's expected,
// unless the block is in a changeover.
pub fn Outlook.allowed(self) -> List<Size?> {
  claim every index in 30..81 { result.has(@feeds[index]) }
  claim every each in result {
    any index in 30..81 { @feeds[index] == each }
  }

  var found = List<Size?>()
  for offset in -changeover_blocks..=changeover_blocks { found.push_unique(@at(offset)) }
  found
}

pub data Change { feed: Size? }

// All that the caller has said: the first feed, and the last change that was given for each block.
pub spec data Plan { first_feed: Int, changes: SpecMap<Int, Change> }

pub spec fn Plan.at(self, block: Int) -> Int? {
  decreases block + 1

  if block < 0 { return @first_feed }
  if @changes.get(block) is some(change) { change.feed } else { @at(block - 1) }
}

// Whether this is a block's outlook.
pub spec fn Outlook.is_true_to(self, plan: Plan, block: Int) -> Bool {
  every index in 0..81 { @feeds[index] == plan.at(block - 55 + index) }
}

pub type Schedule {
  // The block whose outlook is next.
  pub readonly block: Size = 0,
  // What was expected just before that outlook begins.
  earlier: Size?,
  // By the block in which they take effect. One that has no effect is kept too, since a change
  // that's given later may come before it.
  changes: Map<Int, Change> = Map(),
  pub readonly plan: ProofOnly<Plan>,
}
  claim @earlier == @plan.at(@block - 56)
  claim every block: Int {
    if block >= @block - 55 { @changes.get(block) == @plan.changes.get(block) }
  }
  claim every block: Int {
    if block < 0 { not @changes.has(block) }
  }

pub fn Schedule.new(first_feed: Size) -> Schedule {
  claim result.block == 0 and result.plan.first_feed == first_feed
  claim every block: Int { not result.plan.changes.has(block) }

  Schedule { earlier: first_feed, plan: proof_only(Plan { first_feed, changes: SpecMap() }) }
}

// Whether a plan has one change more than another, or in place of one for the same block.
pub spec fn Plan.adds(self, earlier: Plan, block: Int, feed: Int?) -> Bool {
  @first_feed == earlier.first_feed
    and @changes.get(block) is some(change)
    and change.feed == feed
    and every other: Int {
      other == block or @changes.get(other) == earlier.changes.get(other)
    }
}

// A change does nothing to the blocks before it.
pub proof fn past_stays(plan: Plan, earlier: Plan, block: Int, feed: Int?, past: Int) {
  require plan.adds(earlier, block, feed) and past < block
  claim plan.at(past) == earlier.at(past)
  decreases past + 1

  if past >= 0 { past_stays(plan, earlier, block, feed, past - 1) }
}

// Says what's expected from a block on. No outlook that has been taken may have that block in it.
pub fn Schedule.change(edit self, block: Size, feed: Size?) {
  proved require @block == 0 or block >= @block + 25
  claim @plan.adds(old @plan, block, feed) and @block == old @block

  @changes[block] = Change { feed }
  @plan = proof_only(Plan { ..@plan, changes: @plan.changes.with_entry(block, Change { feed }) })
}

// Returns whether the first change is within 10 s of the next block's start, if none has passed.
pub fn Schedule.is_first_change_near(self) -> Bool {
  any block in @block..@block + warning_blocks {
    @changes.get(block) is some(change) and change.feed != @earlier
  }
}

// Returns the next block's outlook, and moves on.
pub fn Schedule.take_next(edit self) -> Outlook {
  claim result.is_true_to(@plan, old @block)
  claim @block == old @block + 1 and identical(@plan, old @plan)

  first = @block - recent_blocks
  var outlook = Outlook { feeds: [none; 81] }, feed = @earlier
  for index in 0..outlook.feeds.size {
    invariant feed == @plan.at(first + index - 1)

    if @changes.get(first + index) is some(change) { feed = change.feed }
    outlook.feeds[index] = feed
  }

  @earlier = outlook.feeds[0]
  @changes.swap_remove(first)
  @block += 1
  outlook
}
