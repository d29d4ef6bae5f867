# Reviews

## 2027-01-09, at e3a34f5

### What was tried
All audio was synthetic. These went through the C release, and showed no bug:
- 1,200 random broadcasts with odd rates, settings at their limits, skips and schedules. None panicked or
  left a gap, and chunks, their order and the time of giving a change made no difference. Shown intervals
  only grew, and joining only changed lapses.
- 2,400 random broadcasts with a jump, feeds that share audio, or dead air. None had a false alarm.
- Eight feeds with a search of 120 s, which take about 5 s for two minutes of audio.
- The small caller with empty, cut, linked and piped files, and with bad options.

Other runs varied the hiss, the fades and the studio's levels, and put each of five kinds of sound
against each other as a wrong program. One of 1,500 random schedules led to bug 3.

### Bugs, worst first
Each input uses the helpers in sim/ and tests/listening.tests, and standard settings unless it says otherwise.

**1. Dead air is never reported if a tone faded and recovered before it.**
```stet
feed = speech(1, 30.0) + tone(1000.0, 60.0) + speech(2, 510.0)
sent = late(part(feed, 0.0, 85.0) + silence(515.0), 1.4)
heard = faded(sent, Fade { from: 40.0, to: 52.0, decibels: 15.0, seconds: 5.0 }, -45.0)
```
The tone is back at full strength from 52 s, and is cut off at 86.4 s. The studio speaks from 90 s.
- Right: silent from 86.4 s to 600 s, as it is without the fade. The fade had been over for 34 s, and the
  quiet is unbroken and 22 dB below the tone. NOTES.md says that dead air is found in a tone as usual, and
  that lasting dead air is reported (rule 6). Its exception for the bottom of a fade can't fairly cover this.
- Seen: too noisy to judge from 36.8 s to 600 s, with no alarm. That held for 20 of 20 speeches. With hiss at
  -55 dB, a fade of 30 dB does it. So does a 20 dB fade in speech that recovers while the feed is skipped, if
  the dead air begins in that skip (8 of 20).

**2. With lapses joined, an outage under an interval signal is one unbroken match.**
```stet
feed = speech(1, 30.0) + bulletins(1, 1.8, 12.0, 270.0)
dead = with_hiss(late(part(feed, 0.0, 50.0) + silence(250.0), 1.4), -55.0)
heard = with_crashes(dead, crashes_every(30.0, 70.0, 300.0))
settings = Settings { longest_lapse_ms: 3000 }
```
The studio has 1.8 s of sound and a pause of 12 s, by turns. The transmitter is dead from 51.4 s on.
- Right: the sound that goes missing isn't matching. With the setting at 0 it's too noisy to judge, and only
  the pauses match. The ticket's rule on neighbors allows the join, but these neighbors are only pauses. A pause
  never turns dead air into matching (rule 8), and joining gives way to that (rule 12).
- Seen: one interval from 1 s to 300 s, matching at 1,400 ms, though nothing was sent for four minutes.
  Without the crashes it's matching until 99 s. Both held for 20 of 20 speeches.

**3. An early switch from a line-up tone is a wrong program.**
```stet
feeds = [tone(1000.0, 70.0), silence(37.0) + speech(1, 33.0)]
heard = with_hiss(late(part(feeds[0], 0.0, 37.0) + part(feeds[1], 37.0, 70.0), 1.4), -55.0)
comparer.expect_from(331_200, 1)  // That's 41.4 s. It's given before any audio.
```
The transmitter carries feed 0 until 38.4 s, and switches 3 s early, as feed 1 begins to speak.
- Right: no wrong program, since it follows the change within 4 s (rule 11).
- Seen: `other_feed(1)` from 34.2 s to 36.4 s, while the receiver has feed 0's tone and feed 1 is idle. That
  held for 20 of 20 speeches with a switch 2 s to 3.8 s early, and for up to 7 of 20 with held chords in place
  of the tone. It wasn't seen at any change but a comparer's first.

**4. A fast fade in a tone is dead air, though the tone stays far above the noise.**
```stet
feed = speech(1, 30.0) + louder(tone(1000.0, 60.0), 9.0)
heard = faded(late(feed, 1.4), Fade { from: 45.0, to: 67.0, decibels: 25.0, seconds: 1.0 }, -65.0)
```
- Right: too noisy to judge, as it is with `seconds: 2.0`. A fade isn't dead air outside README.md's limits
  (rule 5). Those cover one that reaches the noise, or is in a sound softer than the program before it. This
  tone is louder than the speech, and stays 26 dB above the hiss.
- Seen: silent from 45.4 s to 66.6 s. In other runs, a sudden drop of 12 dB in a tone was silent for as long
  as it lasted, and one of 25 dB in speech was silent for up to 1 s (15 of 20).

### Known gaps, for the owner to decide
README.md or NOTES.md names each of these, and each could hurt an operator. Counts are of 20 speeches.

An outage that raises no alarm:
- A crash of static every 15 s hides dead air for good after an unknown station, after a finished wrong feed,
  or in a dead start where the studio pauses often (20 each). In that dead start, half the time is matching.
  One every 30 s hides it after the expected feed too, if the studio mostly pauses (bug 2, at any setting).
- Dead air whose noise is within about 12 dB of the program, as under gain control, is never reported (20).
  With lapses of 5,000 ms, 4.5 s of it is joined into a match (20).
- A soft crash just as dead air begins hides all of it (4). So does dead air that begins 1 s after the studio
  gets 12 dB louder, if the transmitter levels that out (19). README.md only warns of an echo's dip.
- These are missed altogether: 18 s of dead air after an unknown station, 7 s just after a pause of 8 s, and
  the first 5 s after a sign-on (20 each).
- After a jump of 12 s, the program is too noisy to judge from then on (20).

A false alarm, or a repeated one:
- A fade of 45 dB in 0.8 s is silent (6).
- Within dead air, a pause of exactly 0.8 s is silent (6), and so is part of a longer one after a jump (20).
  SPEC.md says that a pause never is.
- Each studio pause in an outage drops the alarm, even with lapses joined. That's an open question in NOTES.md.
- If two wrong feeds have the same audio, the one that's named keeps changing. Two minutes of that gave 48 to
  100 intervals in three of four runs, and joining doesn't apply to them.
- A wrong interval signal, with 3 s of tune and 3 s of gap, is never named. Each gap is reported as dead air.
