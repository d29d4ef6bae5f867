# Notes

## Open questions
- **Should hearing a tone count as hearing its feed?** Today it only sets the levels, since it shows no
  delay. So after a change or a doubt, an outage in a tone can be 20 s late, which the ticket allows, and
  crashes that come more often than that hide it, which they wouldn't after speech (rule 16).

## Rules that must always hold
1. Every received sample is in exactly one interval, and the intervals come in order, without gaps.
2. A pause of 0.84 s or more in the expected feed is never called dead air, at the delay by which
   it's placed. While the transmitter is working, that includes both playings of a pause that one jump,
   no larger than `search_ms`, replays. While the delay is in doubt, no pause of under 20 s is called
   dead air, wherever it falls. A pause of exactly 0.8 s can measure short, and be taken for speech.
3. A wrong program is reported only when another supplied feed matches clearly better. That's over 6 s,
   so after an unknown station it can be named up to 4 s early.
4. The intervals depend on the audio and the schedule alone, and not on how the audio was cut into
   chunks, which stream came first, or how early a change was given.
5. A fade is no wrong program. Nor is it dead air, whether or not the studio pauses during it, unless
   it's hard to follow: too fast, not measurable against the feed, begun at a jump or a switch, or in
   a receiver that counts as muted, as README.md's limits say. The delay is found again after a fade,
   or a jump within the search.
6. Lasting dead air is reported in the end, whichever feed was last heard, or none, and also when it
   begins in a pause. A short outage near a longer pause may be missed, and dead air just after a long
   pause may be late. This needs an unbroken quiet that isn't taken for the bottom of a fade, and a
   slot that's long enough for its feed's sound to be overdue.
7. No audio or mistaken setting crashes the monitor, and a refused call changes nothing.
8. A pause never turns dead air or a wrong program into matching.
9. Once dead air has been reported, crashes of static with quiets of 2 s or more between them never
   raise a doubt, however long the outage lasts. A crash is a sound that measures under 2 s.
   A sign-on forgets the alarm.
10. Every sample is judged against what the schedule expects for it, and its interval says what that
    was. Nothing is silent or matching while nothing is expected.
11. A change causes no dead air and no wrong program, if a working transmitter follows it within 4 s.
    README.md's limits still apply: on fades, on unknown stations, on an early switch from a tone at
    the first change, and on a soft tone after a feed that was supplied at a lower level.
12. Joining lapses only gives another verdict to samples that are too noisy to judge, and only that of
    both their neighbors. It changes nothing that later verdicts go by, and gives way to rules 2 and 8.
    Missing sound that has only shared pauses on both sides is never joined into a match.
13. An interval that has been shown keeps its start and verdict, and can only grow.
14. With `longest_lapse_ms` at 0, nothing is joined or held back, and no time is spent on it.
15. A stretch only goes on matching while the expected feed is heard, or while the receiver shares a
    real pause with it, apart from joined lapses and the short allowances in README.md.
16. A lasting outage that would be reported after speech is also reported after a tone, within
    README.md's limits on a tone that's near the noise, and on frequent crashes.

## Other rules
Apart from those on lapses, these give the verdicts before any lapse is joined.
- Intervals end on multiples of 200 ms, apart from the last, and delays are multiples of 20 ms.
- An interval's delay is the one at its start. A change of more than 40 ms begins a new interval.
- A shared pause is matching, with no delay if none is known yet. In dead air or a wrong program it's
  too noisy to judge, even if the fault ends during it, or its alarm is being held back by a doubt.
  A wrong program doesn't end in the second before a pause, or in the second after one if it still
  scores clearly better.
- Studio sound that isn't heard passes for a pause for 9 s in all, since a feed seems to be heard for
  about a second after it stops. Only hearing the feed, or a sign-on, starts those again. A real pause
  still matches, and so do up to 60 ms of sound at its edge.
- A studio pause of 0.8 s or more is still a pause while the transmitter is dead, so it splits the
  dead air. Shorter gaps count as part of speech, unless the sound beside them is too soft to hear.
- Toward a doubt, gaps of under 0.8 s count as sound. A pause adds nothing to the 2 s of a feed that
  end one. Held chords mostly count as a steady tone, but music, applause and an idle feed don't.
- In doubt, a pause only matches where the receiver is quiet for 1 s or more, even just before or after
  the feed is heard.
- In doubt, a quiet that's over within 20.6 s isn't silent at all, since soft speech adds to a pause.
- Once a quiet has lasted 2 s, only a sound 6 dB above its noise starts its 20 s again.
- In the first 20 s of a quiet after a wrong feed, an expected feed that hasn't been heard has its
  pauses placed as if no feed had. After that they're placed by the wrong feed's delay, and a jump is
  allowed for until the expected feed's sound is overdue, as in a dead start.
- The studio's sound is only overdue if some of it can't have arrived before the quiet began, at any
  searched delay. So after other sound, a dead start takes at least twice `search_ms` to report.
- If nothing has been reported in a quiet after the expected feed, pauses are placed by its last delay
  alone once its sound has been missing at every searched delay for `search_ms` and 20 s more.
- Dead air that begins a few seconds after a pause of 6 s or more waits until the quiet is too long
  for a jump back into that pause, even one that would land past the end of the search.
- Only sound that rises above the receiver's noise ends dead air. In its first seconds, that sound has
  to be clearly the feed's, so a return of under about 0.7 s is mostly too noisy to judge, like a crash.
- A quiet that may be a replayed pause is too noisy to judge until the sound comes back.
- Until a feed has been heard, a quiet of up to about 4.5 s isn't dead air if it could be one short
  pause played twice.
- A quiet of under 2 s that the studio doesn't share is too noisy to judge.
- Once a feed has been heard, dead air has to be about 13 dB quieter than the program just before it,
  or below -80 dB. With more noise than that, or gain control that lifts the noise, it's too noisy to judge.
- A program that has just become much weaker may need to be further above the noise than that, since
  it's taken to be still sinking. A faint station or a burst of noise at the start of dead air can
  pass for the end of a fade, and then the dead air is too noisy to judge. A fade is forgotten if
  the receiver is within 6 dB of the program's usual level in the 2 s after it was last measured,
  unless it was heard in a steady sound.
- A fade in a steady sound is over once that sound is heard to have come back. Noise or another station
  doesn't end it. Such a sound is followed after a change, after an outage and before any feed has matched.
  It shows no delay, so it ends no doubt, and the feed that matched last still counts as on the air.
- Audio that a feed skipped may have been a pause, or the same as another feed's. So it's never the
  ground for dead air or a wrong program, and a skip of several seconds can hold off either alarm
  within `search_ms` of it. Audio from before a feed's start or after its end is treated like that
  only at the delay last heard. A receiver that has never been heard isn't called silent in the
  feed's first few seconds, or in its last few unless its sound is overdue.
- A change at sample 0 is a change from the setting, with a changeover like any other.
- Where changeovers overlap, everything that's expected within 5 s is excused.
- In a changeover, a third feed has to match clearly better than both the old feed and the new.
- From the first changeover on, a wrong program only begins in its feed's own sound, whichever feed
  that is, since a change to it may be yet to be given. Then it goes on through pauses as usual.
- After a change, a feed's sound is only overdue if some of it can't have arrived in the changeover
  or before it, at any searched delay. That takes 5 s and twice `search_ms` from the change.
  A quiet that was already overdue stays so, but a jump is allowed for until then.
- A quiet isn't dead air if a switch within the changeover could have filled it with pauses, one from
  each feed. That holds until 6 s after the changeover, and can hide dead air of up to about 3 s.
- Until the first feed has been heard or a change has come, the last 6 s of a quiet that may be a long
  pause in that feed wait for 10 s more of the receiver, and not 6 s, if there are other feeds.
  If the first change is within those 10 s, a wrong program already has to begin in its sound.
- A feed that's excused in a changeover still counts as heard, though its delay isn't shown.
- Feeds that carry the same audio are no wrong program, even if only the other one can be matched.
  Then it's too noisy to judge. Of several wrong feeds, the best is named.
- It takes about 2 s of sound to match, 4 s to name a wrong program, and 5 s between jumps to follow
  each one. Less is mostly too noisy to judge. In noisy music with a beat, a new delay can take longer.
- A steady tone has no pattern of loudness, so it's too noisy to judge, apart from its first and last
  5 s beside a match, or the time for which a soft one passes for a pause. Dead air is found in it
  as usual.
- Audio that a feed skipped or never supplied isn't a match, apart from about half a second at each
  end of it. So a late receiver's first interval is usually too noisy to judge.
- In a loop, such as an interval signal, the delay may be off by whole repeats. A loop with long gaps
  or much noise is often too noisy to judge, and so are long held chords, even from a clean receiver.
- The search moves to the expected feed's delay once that has been heard more than 40 ms off center
  for 10 s in a row. So jumps that come sooner add up. It doesn't move during a wrong program,
  and the other feeds are only found while they're within `search_ms` of its center.
- A search of over 10 s waits longer to move if jumps back have added up to more than twice
  `search_ms` plus the time that they took, since the feeds' older audio is gone by then.
- A lapse's length is its number of 200 ms blocks, even at a rate where those differ by a sample.
- A lapse isn't joined into dead air if any of it touches a pause in the expected feed, even under a
  crash of static. The pause is placed as it is for dead air, and skipped audio counts as one. Another
  feed's pause doesn't count, nor does speech that's only too soft to hear.
- A lapse isn't joined into a match if it has such a pause after a fault: dead air that a doubt holds
  back, a lasting quiet, or another feed that a changeover excuses. Other pauses and skips are joined.
- A lapse has missing sound if the receiver is quiet for one of its blocks, and lacks over 60 ms of the
  feed's sound there, or the feed's sound is too soft to hear. A neighbor that matches as such soft sound
  counts as a shared pause. Otherwise one matching block is enough of a neighbor.
- A lapse shows as soon as one of its blocks rules out joining it. It's late by no more than the
  setting in judged audio, so any wait for 10 s of the receiver comes on top.
