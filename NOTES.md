# Notes

## Open questions
- **Should a pause be spared once the delay is lost?** After jumps that leave the search, nothing
  matches again, and each long studio pause is called dead air, against rule 2. It sounds just like
  an unknown station that falls silent. We could raise no alarm after a long time without a match,
  and would then miss dead air that follows such a station or jamming.
- **Should a fade that's hard to follow be spared, at the cost of missed outages?** Some fast fades,
  and those that can't be measured against the feed, are called dead air, against rule 5. README.md
  says which, and how often. We put reporting dead air first.
- **Should dead air be reported if it may be a pause that's somewhere else?** Three kinds never are,
  against rule 6, since we put sparing a pause first:
  - An outage that's no longer than a studio pause within `search_ms` of it. We could report it if
    the feed then comes back on time, and risk an alarm at a jump there and back.
  - A transmitter that's dead from the start, while the feed keeps pausing for 2 s or more, as an
    interval signal does. Its pauses are even called matching. We could report a quiet that has
    outlasted every pause.
  - A transmitter that's left on a wrong feed after that feed's program has ended. We could limit
    how long a wrong feed's pause is spared.
- **Should a narrow search ask for a better score?** It has few other delays to show what chance can
  score, so unknown music in a feed's own tempo can pass for that feed. README.md advises a wide
  search. Asking for more would lose weak signals, and scoring more delays would lose noisy loops.
- **How soon is dead air reported when it begins a few seconds after a pause of 6 s or more?** It
  sounds just like a jump back into that pause, so we wait until the quiet is too long for one. That
  includes a jump that would land past the end of the search, which can add as much time as the
  delay is above the search's center, until the search has moved. We put sparing the pause ahead of a prompt alarm.
- **Is a pause of exactly 0.8 s a pause?** We go by its measured length, which can be up to 40 ms
  short. So inside dead air it may be labeled silent, and it takes 0.84 s to be sure.

## Rules that must always hold
1. Every received sample is in exactly one interval, and the intervals come in order, without gaps.
2. A pause that is also in the studio feed is never called dead air. While the transmitter is working,
   that includes both playings of a pause that one jump, no larger than `search_ms`, replays.
3. A wrong program is reported only when another supplied feed matches clearly better.
4. The intervals depend on the audio alone, and not on how it was cut into chunks or which stream came first.
5. A fade that can be heard sinking is neither dead air nor a wrong program, whether or not the studio
   pauses during it. The delay is found again after a fade or a jump.
6. Real dead air is reported, also when it begins in a pause.
7. No audio or mistaken setting crashes the monitor, and a refused call changes nothing.

## Other rules
- Intervals end on multiples of 200 ms, apart from the last, and delays are multiples of 20 ms.
- An interval's delay is the one at its start. A change of more than 40 ms begins a new interval.
- A shared pause is matching, with no delay if none is known yet. It doesn't end dead air or a wrong
  program: there it's too noisy to judge.
- A studio pause of 0.8 s or more is still a pause while the transmitter is dead, so it splits the
  dead air. Shorter gaps count as part of speech, unless the sound beside them is too soft to hear.
- A pause in the wrong feed that was last heard isn't dead air either, however long it lasts.
- Only sound that rises above the receiver's noise ends dead air.
- A quiet that may be a replayed pause is too noisy to judge until the sound comes back.
- Until a feed has been heard, a quiet of up to about 4.5 s isn't dead air if it could be one short
  pause played twice.
- A quiet of under 2 s that the studio doesn't share is too noisy to judge.
- Once a feed has been heard, dead air has to be about 13 dB quieter than the program just before it,
  or below -80 dB. With more noise than that, or gain control that lifts the noise, it's too noisy to judge.
- A program that has just become much weaker may need to be further above the noise than that, since
  it's taken to be still sinking. A faint station or a burst of noise at the start of dead air can
  pass for the end of a fade, and then the dead air is too noisy to judge.
- Audio that a feed skipped may have been a pause, or the same as another feed's. So it's never the
  ground for dead air or a wrong program, and a skip of several seconds can hold off either alarm
  within `search_ms` of it. Audio from before a feed's start or after its end is treated like that
  only at the delay last heard. A receiver that has never been heard isn't called silent in the
  feed's first and last few seconds.
- The expected feed is fixed for a comparer's life.
- Feeds that carry the same audio are no wrong program, even if only the other one can be matched.
  Then it's too noisy to judge. Of several wrong feeds, the best is named.
- It takes about 2 s of sound to match, 4 s to name a wrong program, and 5 s between jumps to follow
  each one. Less is mostly too noisy to judge. In noisy music with a beat, a new delay can take longer.
- A steady tone has no pattern of loudness, so it's too noisy to judge, apart from its first and last
  5 s beside a match. Dead air is found in it as usual.
- Audio that a feed skipped or never supplied isn't a match, apart from about half a second at each
  end of it. So a late receiver's first interval is usually too noisy to judge.
- In a loop, such as an interval signal, the delay may be off by whole repeats. A loop with long gaps
  or much noise is often too noisy to judge, and so are long held chords, even from a clean receiver.
- The search moves to the expected feed's delay once that has been heard more than 40 ms off center
  for 10 s in a row. So jumps that come sooner add up. It doesn't move during a wrong program,
  and the other feeds are only found while they're within `search_ms` of its center.
- A search of over 10 s waits longer to move if jumps back have added up to more than twice
  `search_ms` plus the time that they took, since the feeds' older audio is gone by then.
