# aircheck

A library for C that compares a broadcaster's studio audio with a distant receiver's noisy copy. It
finds the delay, follows it through fades and network jumps, and labels every received sample:

| Verdict | Meaning |
|-|-|
| `matching` | The expected feed is on the air, or the receiver shares a pause with it. |
| `silent` | Dead air: the receiver is quiet for 2 s or more while the studio has sound. |
| `other_feed` | The wrong program, with the number of the feed that's heard. |
| `too_noisy` | There's no telling, as in a fade, or with a station that wasn't supplied. |
| `off_air` | The schedule expects nothing, and there's no wrong program. |

## Try it
    stet release aircheck.stet --lib c -o dist/c
    cc -O2 -iquote dist/c hosts/c/monitor.c dist/c/libaircheck.a -pthread -lm -o dist/monitor
    stet build sim/demo.stet -o dist/make-demo
    dist/make-demo
    dist/monitor 12000:dist/demo/received.raw 48000:dist/demo/english.raw 44100:dist/demo/french.raw

The demo's receiver starts before the feeds. Then come a studio pause at 12 s, a fade, dead air, the
wrong language and a lost packet:

       0.00    1.00  too noisy to judge
       1.00   26.80  matching, delay 1400 ms
      26.80   38.60  too noisy to judge
      38.60   51.60  matching, delay 1400 ms
      51.60   61.40  silent
      61.40   81.40  carrying feed 1, delay 1400 ms
      81.40  106.60  matching, delay 1400 ms
     106.60  120.90  matching, delay 900 ms

With a schedule, each line says what was expected. Here the French is planned from 60 s to 80 s, and
the transmitter should be off from 100 s:

    dist/monitor -c 60:1 -c 80:0 -c 100:off \
      12000:dist/demo/received.raw 48000:dist/demo/english.raw 44100:dist/demo/french.raw

    ...
      51.60   60.00  silent, expected feed 0
      60.00   61.40  silent, expected feed 1
      61.40   80.00  matching, delay 1400 ms, expected feed 1
      80.00   81.40  too noisy to judge, expected feed 0
      81.40  100.00  matching, delay 1400 ms, expected feed 0
     100.00  105.00  off air, expected nothing
     105.00  106.60  carrying feed 0, delay 1400 ms, expected nothing
     106.60  120.90  carrying feed 0, delay 900 ms, expected nothing

## Call it
Samples are mono and 16-bit, and each stream has its own rate. dist/c/aircheck.h describes each call
and setting, and hosts/c/monitor.c is a whole caller.
```c
#include <stdio.h>
#include "aircheck.h"

int main(void) {
  aircheck_Settings settings = aircheck_Settings_standard();  // Feed 0 is expected at first.
  int64_t feed_rates[] = {48000, 44100};
  aircheck_ComparerOrProblem made = aircheck_Comparer_new(12000, (aircheck_IntSlice){feed_rates, 2}, &settings);
  if (made.kind != aircheck_ComparerOrProblem_ok) return 1;
  aircheck_Comparer *comparer = &made.ok;

  // The schedule has feed 1 after an hour, and a sign-off after two.
  aircheck_IntOrNone french = {.is_some = true, .value = 1}, off = {.is_some = false};
  if (aircheck_Comparer_expect_from(comparer, 3600 * 12000, french).kind != aircheck_NothingOrProblem_ok) return 1;
  if (aircheck_Comparer_expect_from(comparer, 7200 * 12000, off).kind != aircheck_NothingOrProblem_ok) return 1;

  // Push chunks as they arrive, in any size and order.
  int16_t samples[1200] = {0};
  aircheck_I16Slice chunk = {samples, 1200};
  if (aircheck_Comparer_push_feed(comparer, 0, chunk).kind != aircheck_NothingOrProblem_ok) return 1;
  if (aircheck_Comparer_push_received(comparer, chunk).kind != aircheck_NothingOrProblem_ok) return 1;

  // A live monitor takes intervals after each push too.
  aircheck_Comparer_finish(comparer);
  for (aircheck_IntervalOrNone next; (next = aircheck_Comparer_next_interval(comparer)).is_some;) {
    printf("samples %lld to %lld\n", (long long)next.value.start, (long long)next.value.end);
  }

  aircheck_drop_Comparer(comparer);
}
```
- Use one comparer for each receiver, and one thread at a time for each comparer.
- A stream's time is its count of samples. Start the streams within `search_ms` of each other, which
  is 10 s by default, or set `delay_guess_ms`.
- A verdict waits for 6 s more of the receiver, and about `search_ms` more than that of every feed.
  `next_interval` gives an interval once it has ended, so raise alarms from `latest_interval`.
  Until the first feed has been heard, the end of a long pause in it can wait for 10 s of the receiver.
- While a feed's connection is down, call `skip_feed` for the time that passes, or judging waits.
- After the receiver has been disconnected for about `search_ms` or longer, finish and make a new
  comparer. Gaps add up until the program has matched for 10 s in a row.
- Memory stays level as changes pass, and while the streams keep pace. A stream that runs ahead keeps
  3 to 6 MB for each hour.
  If memory runs out, the process ends, unless the call is inside `aircheck_TRY`.

## Follow a schedule
`expect_from` takes a received sample, and what's expected from then on: a feed, or nothing. The
change takes effect at the first multiple of 200 ms at or after that sample, and begins a new interval.
Each interval's `expected_feed` says what was expected.

Give changes in any order, at any time before their sample is pushed. After that they're refused as
`too_late`. One for the same moment replaces the earlier one, and a change to what's already expected
has no effect, so that's how to cancel one. To start off the air, change to nothing at sample 0.

- **From feed to feed,** the rules apply to whichever is expected, and the search follows it. A doubt,
  a quiet and dead air carry on. The feed that was heard last still counts as on the air. Unless that's
  the new feed, its pauses are placed as if it had never been heard, with the middle of the search
  as the guess.
- **A changeover** lasts for 5 s on each side of a change, so a transmitter may switch 4 s early or
  late, within the limits below. In it neither the old feed nor the new is a wrong program, and a pause
  in either isn't dead air. If either is nothing, no quiet is. What's excused is too noisy to judge, or
  off air if nothing is expected. Afterward, it takes the old feed's sound to make it a wrong program.
- **Off the air,** a supplied feed is a wrong program if it would be one against an idle feed. All else
  is `off_air`, with no delay, and the search stays put.
- **At a sign-on,** judging starts as in a new comparer, whose guess is the middle of the search. So a
  transmitter that doesn't come on is a dead start, timed from the sign-on.

Its limits are these:
- **A change's time is the receiver's count of samples.** Lost or replayed audio moves that against the
  clock, so work out each change's sample shortly before it's due. Allow for the delay too.
- **Faults are reported late or missed near a change.** A missed change is 5 s late, or 20 s if the old
  feed has finished. Dead air within 5 s of a sign-off or a sign-on isn't reported. In any changeover,
  dead air of up to about 3 s can pass for a breath in each feed. With a change every 10 s, it's
  always a changeover.
- **The search isn't moved off the air,** or by a wrong program. A feed is only found if its delay is
  within `search_ms` of the middle, which is where the last matching feed left it.
- **A new feed's sound can't be overdue for 5 s and twice `search_ms`.** In a shorter slot, dead air
  that needs that rule isn't reported, unless the quiet was already overdue.
- **A fade that begins as the transmitter switches may be called silent,** like one at a jump. One of
  45 dB in 4 s was in 20 of 40 runs, and in 9 of 40 if it began a second sooner.
- **At a comparer's first change, an early switch from a tone can be a wrong program** for a few seconds.
- **A station that wasn't supplied can pass for a feed** for a second or two, mostly when it's heard
  just as the transmitter signs off. That was a wrong program in about 1 of 100 such runs.
- **A weak wrong program may be named a few seconds late,** from the first changeover on.

## Join short lapses
A *lapse* is a stretch that's too noisy to judge, such as a short fade or a crash of static in dead air.
To keep those from breaking an interval, set the longest one to join, from 0 to 5,000 ms:
```c
settings.longest_lapse_ms = 3000;  // It's 0 by default. The small caller takes it as `-l 3000`.
```
A value outside that range is refused as `bad_lapse`. A lapse within the setting becomes one interval
with its two neighbors, if both are silent, or both are matching with delays within 40 ms, and the same feed
is expected throughout. That interval keeps the earlier one's start and delay, and can be joined again.
Matching with no delay isn't joined, nor is a lapse at the start or the end of the audio.

While a lapse may still be joined, `latest_interval` stays the one before it, and `next_interval` keeps
that back. So a lapse can show later by up to the setting. No other verdict does.

- **It can hide a dropout that's too short to be dead air.** The same goes for anything else that's
  briefly too noisy to judge, such as jamming, a skip in the feed, or a wrong program too short to name.
- **A studio pause still splits dead air,** since a pause is never called that. The alarm drops for each
  pause of 0.8 s or more in the expected feed, and for audio that it skipped.
- **A quiet of 2 s in the studio's sound isn't joined into a match,** even where it isn't reported as
  dead air, as near a long pause. Nor is a pause that follows a fault. Dead air that's too noisy to
  count as quiet can be, as under gain control.
- **Missing sound between two shared pauses isn't joined into a match,** however short the lapse is. So
  an outage under an interval signal is too noisy to judge at each sound, though its pauses may match.
  It can still be joined if a crash or other noise covers all of the sound, and a sound of under
  about 0.5 s can pass for the edges of the pauses.
- **Otherwise a neighbor may be a single block that matched by chance.** After 2 s of noise and then a
  wrong program, the noise is joined into the match before it in about 2 of 100 runs.

## When the audio can't tell
Five faults each have a simple rule, and each rule has a cost.

- **A lost delay** sounds like an unknown station. The delay is *in doubt* once the receiver has had
  10 s of sound that matches no feed. Time in which the expected feed is a steady tone or is skipped
  doesn't count. In doubt, the first 20 s of a quiet are never silent. Hearing a feed for 2 s in a row
  ends any doubt, and starts the 10 s again from zero. So does whatever is labeled silent, but not dead
  air that's being held back.

  After an alarm, crashes of static don't add up even while nothing is silent, as when the studio
  pauses. Until a feed is heard for 2 s in a row, a quiet that measures 1.8 s or more starts the 10 s
  again, if under 2 s of them have been counted.

  Dead air after an unknown station, jamming or a long fade is 20 s late, and a shorter outage is
  missed. A pause can still be called silent before the doubt arises, or after its first 20 s. If the
  delay was lost before or during dead air, a pause may be called silent until the doubt arises again.
- **A transmitter that's left on a finished feed** sounds like a pause in that feed. A wrong feed's
  pause is spared for the first 20 s of the quiet only, replayed or not. The expected feed's pauses
  are still spared. They're placed by its last delay, or by the wrong feed's if it has none.

  So the alarm is 20 s late, and a longer pause in a wrong program is silent. If the feeds' delays
  differ, part of a pause in the expected feed may be silent too.
- **A transmitter that never comes on** sounds like a pause at some delay. Until a feed has been heard,
  the studio's sound is *overdue* once the receiver has stayed quiet for 20 s past the latest searched
  time at which it could have arrived. While that quiet lasts, it's silent, apart from pauses. Those
  are placed by `delay_guess_ms` alone, and are too noisy to judge.

  So under an interval signal the alarm takes 30 s with the standard search, and until then the gaps
  are matching. A pause is misplaced by as much as the guess is wrong.
- **An outage during soft sound** sounds like a shared pause, if the receiver's noise would cover that
  sound. Studio sound that isn't heard passes for a pause for 10 s at most. After that it's too noisy to
  judge until the feed is heard. A real pause still matches, but doesn't start the 10 s again.

  So such an outage matches for 10 s, and is only silent once the studio is loud enough to be missed.
  A working transmitter stops matching too, in a soft tone or in sound that's lost in the noise.
- **An unknown station while the studio is silent** shares the studio's pause each time it takes a
  breath. Once it has raised a doubt, a pause only matches where the receiver is quiet for 1 s or more.

  So the station's breaths match until then, which is some 10 to 15 s, and so does a real pause in it
  afterward. Joining lapses can add the speech between those. A station that's weak enough to count
  as a quiet raises no doubt, and matches throughout.

## Limits
- **Frequent crashes of static may hide the first three of those faults:** dead air that begins in doubt,
  a finished wrong feed or a dead start. Any sound starts the 20 s again, even a crash that lasts 0.1 s,
  since it may be a word between two pauses. A tone shows no delay, so it ends neither a doubt nor the old
  feed's time on the air. Dead air in a tone that follows a change can therefore be 20 s late, or hidden too.
- **Dead air that begins in a studio pause is reported late,** since at first it sounds like a network
  jump that plays the pause again. It's silent once the quiet has outlasted the pause by the pause's
  own length, or by `search_ms` if that's less, and at most a second more. If it ends sooner, it
  isn't reported.
- **Short dead air near a studio pause may be missed,** if the pause is at least as long and within
  `search_ms` of it. It sounds like a jump into that pause. For the same reason, dead air just after
  a pause of 6 s or more may be late. If the studio has little but pauses of 12 s or more, the alarm
  takes 50 s with the standard search, and up to two of those pauses more.
- **Dead air just after a sharp dip may be missed.** An echo can take 5 dB or more from the last
  syllable, which looks like the start of a fast fade. Unless the hiss is about 30 dB below the
  program, the whole outage may then be too noisy to judge. With the tests' echo and hiss, that's up
  to about one outage in 10,000. The end of an unknown station can look the same, about 1 time in 200,
  if it's on for too short a time to raise a doubt.
- **So may dead air that begins with a soft crash of static,** within about 3 s and before the alarm.
  That looks like the end of a fade too. With 12 random crashes a minute, at -35 dB to -15 dB, about
  1 outage in 170 is too noisy to judge for minutes, or to its end.
- **Each quiet between crashes is judged by itself.** It's too noisy to judge if it measures under 2 s,
  as one of up to 2.2 s can. It may be too if the studio has a pause as long within `search_ms` of it.
- **The first seconds of dead air may be late or broken.** It's silent within a second, not counting
  a breath that the speaker takes in that second. In its first 6 s, a breath with soft speech beside
  it can pass for a pause, which is too noisy to judge. Until a feed has been heard, so is a moment in
  which the hiss reaches `silence_db`.
- **A fade that can't be heard sinking may be called silent.** In a receiver with fixed gain, that's
  one that reaches the noise within about a second of its start, or of the end of a studio pause,
  not counting the speaker's breaths. One that takes 1.5 s is too, about once in 100 times. With
  heavy static it's 10 in 100, and still about 1 in 100 at 3 s. A jump in the same pause can also do it.
- **So may a fade that can't be measured against the feed.** That's one that sinks while the feed is
  skipped, or before any feed or its tone has been heard, or in held chords that are softer than the
  program before them. That takes some 6 dB if the fade is slow, and 2.5 dB if it sinks by 6 dB a second or
  more. It's also one that sinks within about 3 s while the delay is in doubt, once the quiet has lasted 20 s.
- **A fast fade in a tone can be silent,** if it sinks by about 15 dB a second or more. That lasts for half
  a second if the tone can still be heard, and otherwise for as long as the fade does.
- **A tone has to be heard to be followed,** by its pitch. One that starts out within about 8 dB of the noise
  can be silent even in a slow fade. So can a faded one, after another station has held a note near that pitch.
  Long held chords are followed by their pattern, which is less sure, and needs their feed's delay.
- **Dead air may be missed while a tone is faded,** if it was last heard within about 13 dB of the noise.
  That includes the dips that an echo makes in it. The outage is then too noisy to judge to its end. So it may
  be after any fade that recovers unheard, as while the feed is skipped.
- **A soft tone can be silent if the feed before it was supplied at a lower level.** That's for its first
  half second, or for some seconds in held chords.
- **A receiver whose noise is below -80 dB counts as muted,** so even a slow fade in it can be silent.
- **So may a fade that begins just as the network jumps.** One of 45 dB in 4 s was silent in 24 of 60
  runs after a 2 s jump back.
- **Straight after an unknown station, a wrong feed can be named up to 4 s early.**
- **Once the delay has left the search, it's lost.** The program is then too noisy to judge, so if
  nothing has matched for minutes, make a new comparer.
- **A pause of exactly 0.8 s can measure short,** and be silent inside dead air.
- **A narrow search can mistake music.** A station that wasn't supplied, playing in exactly a feed's
  tempo, passed for that feed about 35% of the time with a search of 0 ms, 7% with 1 s, and 0.3% with
  the standard 10 s. Keep `search_ms` at 5 s or more, where it was never called a wrong program.
- **A jump within dead air can't be heard.** There a pause is placed by the delay last heard, so
  after such a jump, part of a pause may be labeled silent. If no delay has been heard yet, a pause
  of 2 s or more is spared at every delay until the studio's sound is overdue, and a shorter one only
  at `delay_guess_ms`.

## How it works
| In core/ | Its job |
|-|-|
| meter, frames | Reduce each 20 ms to a level, a pattern of which of six bands grew louder or softer, and any tone's pitch |
| scores | Score each feed at every delay, over the 6 s behind, around and ahead of each 200 ms block |
| fits | Pick the delay that stands out from chance, or keep the known one |
| twins | Tell when two feeds carry the same audio, so that neither is a wrong program |
| silence | Learn how loud the program is, and tell dead air from a pause or a fade |
| fades | Measure how weak the program is from a second of it, as after a pause or in a tone |
| presence | Tell whether the expected feed is heard in a block, really pauses, or only seems to |
| replay | Tell when a quiet may be a pause that the network is playing again |
| doubt | Tell when so much sound has matched no feed that the delay may be lost |
| hush | Time a long quiet, and tell when the studio's sound is overdue in it |
| judge | Give each block its verdict, and move the search as the delay drifts |
| schedule | Keep the changes until they have passed, and tell what's expected around a block |
| switch | Tell when a quiet may be a switch from one feed's pause to another's |
| timeline | Join the verdicts into intervals, and hold back a lapse while it may be joined too |
| rules, proofs/ | State what each verdict is proved to keep, and hold the longer proofs. None of it runs |

Four feeds at 8 kHz take about a thousandth of a core, or twice that during a wrong program.

## What's proved
- **Coverage.** The first interval starts at sample 0, each starts where the one before ended, and
  none is empty. After `finish`, they run out exactly at the last received sample.
- **Refusals.** Settings are refused only if they're out of range. A push or a skip is refused only
  after `finish` or for a feed that doesn't exist, and then it changes nothing. The same goes for a
  change, which is also refused if its sample has been pushed. Its reasons come in that order.
- **No frame is read after it's dropped, or before it has come.** Each stream has one frame for each
  20 ms of the samples that were pushed or skipped for it.

The rules below are proved of every interval that `next_interval` or `latest_interval` gives, for the
caller's settings, and later audio can't undo them. They're stated in core/rules.stet.

**They don't prove that a real outage is reported, or that `matching` means the program is on the air.**
They start from the frames, and take five of the library's judgments as given:
- whether a feed is heard, at which delay, and whether that's in the block itself or only near it;
- which blocks of the receiver are quiet;
- which others are only the noise of a quiet;
- how loud a sound has to be to be audible there;
- how much of a block the expected feed skipped, or filled with a steady tone.

So an outage that isn't judged quiet can go unreported with every rule kept, as some of the limits show.

The rules use these words:
- A *block* is 200 ms of the received audio, and gets one verdict before any lapse is joined.
- *Dead air* is a block that the library takes for that. It's silent, unless a doubt holds it back.
- A feed's *pause* is 0.8 s or more that's under `pause_db` or was skipped. Pauses are only allowed for
  at the delays that are searched, except in the rule on doubt.
- A block *really pauses* if it touches such a pause, and has no more than 60 ms of the feed's sound.
- A feed is *missed* at a delay if, in the rest of a quiet, it has 0.4 s more audible sound than the
  receiver has in all of that quiet. Only the 6 s on each side of the block count.
- A quiet is *lasting* once it's past its first 20 s after a wrong feed, or is overdue before any feed
  is heard. After the expected feed, it's lasting if nothing was reported by the time that the feed's
  sound had been missing at every delay for `search_ms` and 20 s more.

### The schedule and wrong programs
- **The schedule.** An interval says what the accepted changes expect, each from its first multiple of
  200 ms, and the verdict goes by that. Nothing is silent or matching while nothing is expected, and
  nothing is off air at other times. The search only moves after a matching block.
- **A wrong program** is another supplied feed. It scores at least 20 points (of about 100) more than
  the expected feed does at any searched delay, over the same 6 s. In a changeover, it beats each feed
  that's expected within 5 s by that much. Where nothing is expected, it scores at least 20.
- **Changeovers.** A feed that's expected within 5 s of a block is no wrong program there, and its
  pauses are spared as below. There's no dead air within 5 s of a time when nothing is expected. From the
  first changeover on, no wrong program begins in a pause of its feed. Before that, one can.

### What a match rests on
- **A block only matches if the expected feed is heard in it or near it, or really pauses,** apart from
  10 s of other blocks in all. Those start again when the feed is heard in a block, or at a sign-on.
- **In doubt,** a block that really pauses, or is one of those 10 s, only matches in a quiet of 1 s or more.

That a pause or soft sound does match, and that an unknown station raises a doubt, is only tested.

### What isn't dead air
- **A quiet of under 2 s.**
- **A pause,** outside a lasting quiet. Dead air touches no pause in the expected feed, at the delay last
  heard, or else the guess. Until that feed has been heard, it touches no pause of 2 s at any delay. The
  feed also has sound in the quiet at every delay that puts the block within the feed. All that holds
  for a wrong feed that's on the air too.
- **A pause in a lasting quiet,** if it's the expected feed's. It's placed by that feed's last delay, or
  else the wrong feed's, or else the guess.
- **A replayed pause,** outside a lasting quiet.
  - Once the receiver has shared a pause with a feed that was heard, nothing is dead air for as long
    again, or for `search_ms` if that's less. That stops if the receiver has the feed's sound, and doesn't
    start if that sound had already gone missing.
  - A block isn't dead air if a jump back of up to `search_ms` could have put the rest of the quiet in
    another pause. That doesn't hold once dead air has begun, or if the feed scores at least 27 points at
    its old delay in the next 6 s.
  - Until a feed is heard, dead air touches no pause that would fill its quiet if played twice.

### What is dead air
The first two rules are about a block in a quiet of 2 s or more, while a feed is expected and there's no
changeover. They leave out a block that touches a pause, or 0.8 s that's too soft to hear.
- **If the expected feed was heard last,** and no replay could still be going on, the block is dead air
  if the feed is missed at every delay that a jump could reach. The exception is a block that the library
  matches to a feed, even as a shared pause. That such a match is right is only tested.
- **In a lasting quiet,** the block is dead air if the expected feed is missed at every delay, unless a
  feed is heard in it. Once the feed's sound is overdue, the delay that places its pauses is enough.
- **Only a doubt holds dead air back.** In doubt, nothing is silent in the first 20 s of a quiet, or in
  one that's over within 20.6 s. A doubt arises and ends as described above, so a silent block ends it,
  and one that's held back doesn't.
- **After an alarm, crashes don't make a doubt hold it back,** if each is under 2 s, with quiets of 1.8 s
  or more between them. That holds until a feed has been heard for 2 s in a row, or nothing is expected.
  Crashes can still break up an alarm, or keep the first one from coming.
- **A pause doesn't make a match of a fault that has been found.** After dead air or a wrong program, or
  in a lasting quiet, a block is only matching if the expected feed is heard in it and isn't pausing. The
  alarm can still drop, since the pause is too noisy to judge. Before a fault is found, a pause can match.

### Joined lapses
- **Only lapses change.** Any other sample has its block's verdict, and that block's delay within 40 ms.
  A joined lapse is all too noisy to judge, and no longer than the setting, rounded up to a sample. The
  samples on both sides of it have the interval's verdict, which is silent, or matching within 40 ms of
  the interval's delay. The same feed is expected throughout.
- **Only a lapse is held back.** The latest interval ends with the last judged sample, unless all that
  follows it could still be such a lapse.
- **No pause in the expected feed is joined into dead air,** placed as above. Nor is one joined into a
  match after dead air or another feed, or in a lasting quiet. Other feeds' pauses may be joined.
- **No 2 s of missing sound is joined into a match.** That's 2 s of a quiet in which the expected feed, at
  its last delay, has no pause and no 0.8 s that's too soft to hear. The feed also has to have 0.4 s more
  audible sound than the receiver, in the quiet within 6 s.
- **No missing sound is joined into a match between two shared pauses.** That's a quiet block that touches
  no pause, in which the expected feed has over 60 ms more audible sound than the receiver. A neighbor is a
  shared pause if it really pauses, or matches though the feed isn't heard in it or near it.

The proofs cover calls that return. Indexes and sums that aren't proved safe are checked at run time.

## What's only tested
Each of these holds only within the limits above. REVIEWS.md has inputs for several of those.
- That the frames' levels, patterns and pitches reflect the audio, and those five judgments.
- So also that matches, dead air and wrong programs are found at all, and on the right samples. Edges
  are mostly within 0.6 s, and delays within 40 ms.
- That a transmitter that follows a change within 4 s raises no alarm, that other dead air in a
  changeover is reported, and that a sign-on forgets the levels.
- That a lost delay raises a doubt, that the quiet of a pause of under 20 s is then short enough to be
  spared, and that lasting dead air is reported in the end.
- That a quiet of 2 s between crashes measures at least 1.8 s, and that dead air is found there.
- That a feed with the same audio as the expected one is no wrong program, though it may score more,
  and that skipped audio is no match and no wrong program.
- That a replayed pause is spared under static, and that dead air is reported in time, within the
  limits above. The generated tests use searches from 0.5 s to 15 s, and early and late receivers.
- That fades are told from dead air and from a wrong program, and that the delay is followed through
  jumps and drift.
- That a tone is followed into a fade and out of it, whatever came before it, so that a slow fade in it
  is spared and an outage after it is reported.
- That chunks, their order and how early a change is given don't change the intervals, and that an
  interval which was shown by `latest_interval` can only grow.
- That short lapses are joined at all, that joining changes no later verdict, and that nothing but a
  lapse shows later for it.
- That verdicts come as soon as their audio is in, and not only at `finish`.
- That no input causes a panic.
- The C callers, including two hours of audio and of changes in level memory (test/hosts.sh). slow/release.sh checks
  that a release's header lists every claim as proved.

**All the test audio is synthetic** (sim/), so try real recordings before you trust the thresholds.
On that audio, speech still matches under noise that's 4 dB louder than it is. NOTES.md lists the
finer rules.
