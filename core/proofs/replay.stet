// A model of the lull, in terms of the step that each block takes.
part of replay

// What a block shows of the feed that's on the air, at the delay last heard.
pub spec type Step =
  // The receiver has sound, and the feed can't be pausing. Or else nothing is expected.
  | sound
  // The receiver has a crash of static in what may be a pause, or no feed has been heard yet.
  | nothing
  // In the rest, the receiver is quiet. The feed has nothing to hear, and touches a pause of 0.8
  // s...
  | pause
  // ...or has nothing to hear, but touches none...
  | gap
  // ...or has soft sound, which is heard...
  | soft
  // ...or has sound that's missing.
  | loss

pub spec fn step_of(
  block: Int,
  found: Quiet?,
  received: Track,
  feed: Track,
  delay: Int,
  pause_db: Int,
) -> Step {
  (first, sent) = (10 * block, 10 * block - delay)
  quiet = found else return if feed.is_pause(sent, sent + 10, pause_db) { :nothing } else { :sound }
  sent_count = feed.sound_count(sent, sent + 10, quiet.softest_audible_db)
  heard_count = received.sound_count(first, first + 10, quiet.faintest_sound_db)
  if sent_count > 3 {
    return if sent_count - heard_count > 3 { :loss } else { :soft }
  }

  if feed.touches_pause(sent, sent + 10, pause_db) { :pause } else { :gap }
}

pub spec data Wait { length: Int = 0, end: Int = 0, replay_end: Int = 0, is_cut: Bool = false }

pub spec fn Lull.wait(self) -> Wait {
  Wait { length: @length, end: @end, replay_end: @replay_end, is_cut: @is_cut }
}

pub spec fn Wait.after(self, step: Step, block: Int, reach: Int) -> Wait {
  if step is :sound { return Wait {} }
  if step is :nothing or @is_cut { return self }
  if step is :soft | :loss { return Wait { ..self, length: 0, is_cut: step is :loss } }
  (length, end) = (@length + 10, 10 * block + 10)
  replay_end = if step is :pause { max(@replay_end, end + min(length, reach)) } else { @replay_end }
  Wait { length, end, replay_end, is_cut: false }
}
