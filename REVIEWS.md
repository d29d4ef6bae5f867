# Reviews
Each review describes the code at its own commit. Since then, bugs 1 and 2 of the first review and bugs 1 to 3
of the second have been fixed, apart from a fade that recovers while the feed is skipped. README.md states
what's left as limits.

## 2027-01-09, at e3a34f5

### What was tried
All audio was synthetic. These went through the C release, and showed no bug:
- 1,200 random broadcasts with odd rates, settings at their limits, skips and schedules. None panicked or
  left a gap, and chunks, their order and the time of giving a change made no difference. Shown intervals
  only grew, and joining only changed lapses.
- 2,400 random broadcasts with a jump, feeds that share audio, or dead air. None had a false alarm.
- Eight feeds with a search of 120 s, which take about 5 s for two minutes of audio.
- The small caller with empty, cut, linked and piped files, and with bad options.

Other runs varied the hiss, the fades and the studio's levels, and put each of five kinds of sound
against each other as a wrong program. One of 1,500 random schedules led to bug 3.

### Bugs, worst first
Each input uses the helpers in sim/ and tests/listening.tests, and standard settings unless it says otherwise.

**1. Dead air is never reported if a tone faded and recovered before it.**
```stet
feed = speech(1, 30.0) + tone(1000.0, 60.0) + speech(2, 510.0)
sent = late(part(feed, 0.0, 85.0) + silence(515.0), 1.4)
heard = faded(sent, Fade { from: 40.0, to: 52.0, decibels: 15.0, seconds: 5.0 }, -45.0)
```
The tone is back at full strength from 52 s, and is cut off at 86.4 s. The studio speaks from 90 s.
- Right: silent from 86.4 s to 600 s, as it is without the fade. The fade had been over for 34 s, and the
  quiet is unbroken and 22 dB below the tone. NOTES.md says that dead air is found in a tone as usual, and
  that lasting dead air is reported (rule 6). Its exception for the bottom of a fade can't fairly cover this.
- Seen: too noisy to judge from 36.8 s to 600 s, with no alarm. That held for 20 of 20 speeches. With hiss at
  -55 dB, a fade of 30 dB does it. So does a 20 dB fade in speech that recovers while the feed is skipped, if
  the dead air begins in that skip (8 of 20).

**2. With lapses joined, an outage under an interval signal is one unbroken match.**
```stet
feed = speech(1, 30.0) + bulletins(1, 1.8, 12.0, 270.0)
dead = with_hiss(late(part(feed, 0.0, 50.0) + silence(250.0), 1.4), -55.0)
heard = with_crashes(dead, crashes_every(30.0, 70.0, 300.0))
settings = Settings { longest_lapse_ms: 3000 }
```
The studio has 1.8 s of sound and a pause of 12 s, by turns. The transmitter is dead from 51.4 s on.
- Right: the sound that goes missing isn't matching. With the setting at 0 it's too noisy to judge, and only
  the pauses match. The ticket's rule on neighbors allows the join, but these neighbors are only pauses. A pause
  never turns dead air into matching (rule 8), and joining gives way to that (rule 12).
- Seen: one interval from 1 s to 300 s, matching at 1,400 ms, though nothing was sent for four minutes.
  Without the crashes it's matching until 99 s. Both held for 20 of 20 speeches.

**3. An early switch from a line-up tone is a wrong program.**
```stet
feeds = [tone(1000.0, 70.0), silence(37.0) + speech(1, 33.0)]
heard = with_hiss(late(part(feeds[0], 0.0, 37.0) + part(feeds[1], 37.0, 70.0), 1.4), -55.0)
comparer.expect_from(331_200, 1)  // That's 41.4 s. It's given before any audio.
```
The transmitter carries feed 0 until 38.4 s, and switches 3 s early, as feed 1 begins to speak.
- Right: no wrong program, since it follows the change within 4 s (rule 11).
- Seen: `other_feed(1)` from 34.2 s to 36.4 s, while the receiver has feed 0's tone and feed 1 is idle. That
  held for 20 of 20 speeches with a switch 2 s to 3.8 s early, and for up to 7 of 20 with held chords in place
  of the tone. It wasn't seen at any change but a comparer's first.

**4. A fast fade in a tone is dead air, though the tone stays far above the noise.**
```stet
feed = speech(1, 30.0) + louder(tone(1000.0, 60.0), 9.0)
heard = faded(late(feed, 1.4), Fade { from: 45.0, to: 67.0, decibels: 25.0, seconds: 1.0 }, -65.0)
```
- Right: too noisy to judge, as it is with `seconds: 2.0`. A fade isn't dead air outside README.md's limits
  (rule 5). Those cover one that reaches the noise, or is in a sound softer than the program before it. This
  tone is louder than the speech, and stays 26 dB above the hiss.
- Seen: silent from 45.4 s to 66.6 s. In other runs, a sudden drop of 12 dB in a tone was silent for as long
  as it lasted, and one of 25 dB in speech was silent for up to 1 s (15 of 20).

### Known gaps, for the owner to decide
README.md or NOTES.md names each of these, and each could hurt an operator. Counts are of 20 speeches.

An outage that raises no alarm:
- A crash of static every 15 s hides dead air for good after an unknown station, after a finished wrong feed,
  or in a dead start where the studio pauses often (20 each). In that dead start, half the time is matching.
  One every 30 s hides it after the expected feed too, if the studio mostly pauses (bug 2, at any setting).
- Dead air whose noise is within about 12 dB of the program, as under gain control, is never reported (20).
  With lapses of 5,000 ms, 4.5 s of it is joined into a match (20).
- A soft crash just as dead air begins hides all of it (4). So does dead air that begins 1 s after the studio
  gets 12 dB louder, if the transmitter levels that out (19). README.md only warns of an echo's dip.
- These are missed altogether: 18 s of dead air after an unknown station, 7 s just after a pause of 8 s, and
  the first 5 s after a sign-on (20 each).
- After a jump of 12 s, the program is too noisy to judge from then on (20).

A false alarm, or a repeated one:
- A fade of 45 dB in 0.8 s is silent (6).
- Within dead air, a pause of exactly 0.8 s is silent (6), and so is part of a longer one after a jump (20).
  SPEC.md says that a pause never is.
- Each studio pause in an outage drops the alarm, even with lapses joined. That's an open question in NOTES.md.
- If two wrong feeds have the same audio, the one that's named keeps changing. Two minutes of that gave 48 to
  100 intervals in three of four runs, and joining doesn't apply to them.
- A wrong interval signal, with 3 s of tune and 3 s of gap, is never named. Each gap is reported as dead air.

## 2027-01-09, second review, at c2d34b2
The code is the same as in the review above, whose bugs are still open and aren't repeated here.

### What was tried
All audio was synthetic. These showed no bug:
- The ticket's cases 1, 2 and 4, with 300 speeches each. Only the final intervals were checked.
- 1,500 random days of speech, music, chords, applause, tones and pauses at mixed levels, with and without
  a change, echo and compression. None had a false alarm, a missed outage or a missed wrong program.
- Feeds that lose up to 5% of their packets, 20 minutes of clock drift, and speech feeds whose levels
  differ by up to 20 dB under light hiss.
- From C: four comparers on four threads with small stacks, a comparer that's moved between calls, null
  chunks, a change at the largest sample and a second `finish`. Valgrind found no error and no leak.

Another 1,200 random days, with hiss of -46 dB to -38 dB, missed five outages. Four were in or just after a
soft passage, and weren't followed up. The fifth led to bug 2. Other runs tried soft passages, a receiver
that's turned down, and a feed that comes on the air in a tone.

### Bugs, worst first
Each input uses the helpers in sim/ and tests/listening.tests, and standard settings. Each was seen in Stet
and again through the C release. Counts are of 20 seeds in place of the first speech's.

**1. An outage during soft music is one unbroken match.**
```stet
feed = speech(1, 40.0) + silence(2.0) + louder(chords(1, 258.0), -18.0)
sent = compressed(part(feed, 0.0, 41.0) + silence(259.0))
heard = with_hiss(late(sent, 1.4), -38.0)
```
The transmitter dies in the 2 s pause before the music. The music is at -37 dB in the studio, which is above
`pause_db`. A working transmitter's compressor would put it on the air at -28 dB, 10 dB above the hiss.
- Right: silent, or at least too noisy to judge, from the music's start. README.md says that `matching` means
  that the feed is on the air or shares a pause, and neither is so. With hiss at -55 dB it's silent from 47.4 s.
- Seen: one interval from 1 s to 300 s, matching at 1,400 ms (19 of 20, with the chords' seed varied too).
  No lapse is joined. With hiss at -35 dB, plucked music or speech in place of the chords did it too (5 of 6 each).

**2. Dead air is never reported after a change to a feed that's in a soft tone.**
```stet
feeds = [speech(3, 300.0), louder(tone(1000.0, 140.0), -8.0) + speech(2, 160.0)]
sent = part(feeds[0], 0.0, 60.0) + part(feeds[1], 60.0, 120.0) + silence(180.0)
heard = with_hiss(late(sent, 1.4), -45.0)
comparer.expect_from(491_200, 1)  // That's 61.4 s, just as the transmitter switches.
```
The tone is on the air for a minute, with no fade, and is cut off at 121.4 s. Its studio speaks from 140 s.
- Right: silent from about 121.4 s. The quiet is unbroken, 14 dB below the tone and 22 dB below the speech,
  and lasting dead air is reported in the end (rule 6). It is reported if the same program comes from one
  feed, with no change.
- Seen: too noisy to judge from 61.4 s to 300 s, with no alarm (11 of 20, or 18 with hiss at -40 dB).

**3. A slow fade is dead air in a tone that follows a change, or an outage.**
```stet
feeds = [speech(1, 60.0) + silence(240.0), tone(1000.0, 180.0) + speech(2, 120.0)]
sent = late(part(feeds[0], 0.0, 60.0) + part(feeds[1], 60.0, 300.0), 1.4)
heard = faded(sent, Fade { from: 100.0, to: 160.0, seconds: 15.0 }, -50.0)
comparer.expect_from(491_200, 1)
```
- Right: too noisy to judge, as it is if the same program comes from one feed. The fade takes 15 s, begins
  39 s after the switch, and is in a tone as loud as the speech. None of README.md's limits covers it (rule 5).
- Seen: silent from 123.6 s to 156.4 s (20 of 20). With one feed, and dead air from 50 s to 70 s of it, the
  fade is a second alarm from 103.6 s to 156.4 s (20 of 20).

**4. A soft tone on the air is dead air, if the feed before it was supplied 6 dB lower.**
```stet
talk = speech(1, 300.0)
feeds = [louder(talk, -6.0), louder(tone(1000.0, 180.0), -10.0) + speech(2, 120.0)]
heard = with_hiss(late(part(talk, 0.0, 60.0) + part(feeds[1], 60.0, 300.0), 1.4), -55.0)
comparer.expect_from(491_200, 1)
```
The transmitter works throughout, switches on time and doesn't fade. The tone is 22 dB above the hiss.
- Right: no dead air (rule 11). There's none for the same received audio if feed 0 is `talk` itself, and
  nothing asks the caller to supply the feeds at one level.
- Seen: silent from 61.4 s to 181 s, which is all of the tone (20 of 20).

### Known gaps, for the owner to decide
README.md or NOTES.md names each of these, at least in part, and each could hurt an operator.
- **In a receiver that's turned down, even a very slow fade is dead air.** Take speech with a fade of 60 dB in
  20 s, from 60 s to 260 s, and hiss at -55 dB. It raises no alarm. Turn it all down by 25 dB, as one test of
  dead air does, and it's silent for 149 s, in 18 alarms (over 100 s for 20 of 20). NOTES.md counts anything
  below -80 dB as quiet enough, but rule 5 and README.md's limits on fades have no such exception.
- **A transmitter that's on another feed's line-up tone raises no alarm,** however long that lasts. It's too
  noisy to judge, or off air if it should have signed off (20 of 20 each). An alarm that was already raised
  ends about 5 s into the tone.
- **A faint station on the channel can hide an outage.** With one 15 dB below the program, two minutes of
  dead air raised no alarm for 9 of 20, and up to nine alarms for the others, with lapses of 3,000 ms joined.
- **Steady packet loss in the expected feed hides a wrong program.** With 20 ms skipped at random, 12% loss
  hid two minutes of one for 9 of 10, and 8% broke the run into 26 to 73 intervals. NOTES.md only warns that
  a skip of several seconds can hold off the alarm.
- **An outage during soft speech keeps dropping its alarm,** though the studio never pauses. With bug 1's
  input, and speech 12 dB down in place of the chords, one run had 100 intervals.
