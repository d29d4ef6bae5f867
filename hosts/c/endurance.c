// Tests the library from C at its real size and at its limits, on audio that shares nothing with
// the simulator in sim/.
#include <stdio.h>
#include <stdlib.h>
#include <sys/resource.h>
#include "aircheck.h"

#define EXPECT(condition) \
  do { \
    if (!(condition)) { \
      fprintf(stderr, "%s:%d: failed: %s\n", __FILE__, __LINE__, #condition); \
      exit(1); \
    } \
  } while (0)

#define EXPECT_OK(call) EXPECT((call).kind == aircheck_NothingOrProblem_ok)

enum { MAX_RATE = 768000, MAX_FEEDS = 4, TICKS_PER_SECOND = 10 };

static uint64_t scramble(uint64_t x) {
  x = (x ^ x >> 31) * 0x9e3779b97f4a7c15;
  x = (x ^ x >> 29) * 0xbf58476d1ce4e5b9;
  return x ^ x >> 32;
}

// Returns one tick of a program: a square wave whose pitch and loudness change with each tick.
static aircheck_I16Slice play(int program, int64_t tick, int rate, int noise) {
  static int16_t samples[MAX_RATE / TICKS_PER_SECOND];
  uint64_t note = scramble((uint64_t)tick * MAX_FEEDS + (uint64_t)program + 1);
  int hertz = 250 << note % 4, strength = 2000 + (int)((note >> 8) % 20000);
  hertz += (int)((note >> 32) % (uint64_t)(hertz / 2));
  uint32_t phase = 0, step = (uint32_t)(((uint64_t)hertz << 32) / (uint64_t)rate);

  size_t size = (size_t)rate / TICKS_PER_SECOND;
  for (size_t i = 0; i < size; i++, phase += step) {
    int hiss = noise ? (int)(scramble(note + i) % (uint64_t)(2 * noise)) - noise : 0;
    samples[i] = (int16_t)((phase >> 31 ? strength : -strength) + hiss);
  }
  return (aircheck_I16Slice){samples, size};
}

typedef struct {
  int rate, feed_count, seconds, search_ms, delay_ticks;
  int ticks_per_loss;  // The receiver's connection loses a tick this often. Zero means never.
  int ticks_per_slot;  // The schedule moves on to the next feed this often. Zero means never.
  int ticks_per_lapse;  // Another station covers the program for 3 s this often. Zero means never.
} Run;

typedef struct { int64_t end, matching, last_delay_ms; } Tally;

// Returns the feed that's expected, and is on the air, at a received sample.
static int scheduled(Run run, int64_t sample) {
  if (!run.ticks_per_slot) return 0;
  return (int)(sample * TICKS_PER_SECOND / run.rate / run.ticks_per_slot % run.feed_count);
}

static void drain(aircheck_Comparer *comparer, Run run, Tally *tally) {
  aircheck_IntervalOrNone next;
  while ((next = aircheck_Comparer_next_interval(comparer)).is_some) {
    aircheck_Interval interval = next.value;
    EXPECT(interval.start == tally->end && interval.end > interval.start);
    EXPECT(interval.expected_feed.is_some && interval.expected_feed.value == scheduled(run, interval.start));
    EXPECT(interval.expected_feed.value == scheduled(run, interval.end - 1));
    tally->end = interval.end;
    if (interval.verdict.kind == aircheck_Verdict_too_noisy) continue;
    EXPECT(interval.verdict.kind == aircheck_Verdict_matching && interval.delay_ms.is_some);
    tally->matching += interval.end - interval.start;
    tally->last_delay_ms = interval.delay_ms.value;
  }
}

// Expects the scheduled feeds to be followed to the end.
static void follow(Run run) {
  aircheck_Settings settings = aircheck_Settings_standard();
  settings.search_ms = run.search_ms;
  if (run.ticks_per_lapse) settings.longest_lapse_ms = aircheck_max_lapse_ms;
  int64_t rates[MAX_FEEDS] = {run.rate, run.rate, run.rate, run.rate};
  aircheck_IntSlice feed_rates = {rates, (size_t)run.feed_count};
  aircheck_ComparerOrProblem made = aircheck_Comparer_new(run.rate, feed_rates, &settings);
  EXPECT(made.kind == aircheck_ComparerOrProblem_ok);

  Tally tally = {0};
  int64_t received = 0, delay_ticks = run.delay_ticks;
  for (int64_t tick = 0; tick < run.seconds * TICKS_PER_SECOND; tick++) {
    for (int feed = 0; feed < run.feed_count; feed++) {
      EXPECT_OK(aircheck_Comparer_push_feed(&made.ok, feed, play(feed, tick, run.rate, 0)));
    }
    if (run.ticks_per_loss && tick % run.ticks_per_loss == run.ticks_per_loss / 2) {
      delay_ticks--;
      continue;
    }
    // Most of these changes have no effect, but they're all kept until they have passed.
    aircheck_IntOrNone feed = {.is_some = true, .value = scheduled(run, received)};
    if (run.ticks_per_slot) EXPECT_OK(aircheck_Comparer_expect_from(&made.ok, received, feed));
    bool is_covered = run.ticks_per_lapse && (tick + run.ticks_per_lapse / 2) % run.ticks_per_lapse < 30;
    aircheck_I16Slice chunk = play(is_covered ? run.feed_count : (int)feed.value, tick - run.delay_ticks, run.rate, 8000);
    EXPECT_OK(aircheck_Comparer_push_received(&made.ok, chunk));
    received += (int64_t)chunk.size;
    drain(&made.ok, run, &tally);
  }

  aircheck_Comparer_finish(&made.ok);
  drain(&made.ok, run, &tally);
  aircheck_drop_Comparer(&made.ok);

  int64_t heard = received - (int64_t)run.delay_ticks * run.rate / TICKS_PER_SECOND;
  EXPECT(tally.end == received && tally.matching >= heard * 99 / 100);
  EXPECT(llabs(tally.last_delay_ms - delay_ticks * 1000 / TICKS_PER_SECOND) <= 40);
}

static long peak_memory(void) {
  struct rusage usage;
  EXPECT(getrusage(RUSAGE_SELF, &usage) == 0);
  return usage.ru_maxrss;
}

static void test_hours_of_changes_in_steady_memory(void) {
  Run run = {.rate = 8000, .feed_count = 2, .seconds = 300, .search_ms = 2000, .delay_ticks = 10, .ticks_per_slot = 1200};
  follow(run);
  long early = peak_memory();
  run.seconds = 2 * 3600;
  follow(run);
  EXPECT(peak_memory() <= early * 5 / 4);
}

static void test_hours_of_lost_packets_in_steady_memory(void) {
  Run run = {.rate = 8000, .feed_count = 4, .seconds = 300, .search_ms = 10000, .delay_ticks = 20, .ticks_per_loss = 300};
  follow(run);
  long early = peak_memory();
  run.seconds = 2 * 3600;  // It loses 24 s in all.
  follow(run);
  EXPECT(peak_memory() <= early * 3 / 2);
}

static void test_mistakes_are_refused(void) {
  aircheck_Settings settings = aircheck_Settings_standard();
  aircheck_ComparerOrProblem made = aircheck_Comparer_new(8000, (aircheck_IntSlice){NULL, 0}, &settings);
  EXPECT(made.kind == aircheck_ComparerOrProblem_failed && made.failed == aircheck_Problem_no_such_feed);

  int64_t rate = 8000;
  made = aircheck_Comparer_new(rate, (aircheck_IntSlice){&rate, 1}, &settings);
  EXPECT(made.kind == aircheck_ComparerOrProblem_ok);
  aircheck_I16Slice nothing = {NULL, 0};
  EXPECT_OK(aircheck_Comparer_push_received(&made.ok, nothing));
  aircheck_NothingOrProblem result = aircheck_Comparer_skip_feed(&made.ok, INT64_MIN, 1);
  EXPECT(result.kind == aircheck_NothingOrProblem_failed && result.failed == aircheck_Problem_no_such_feed);
  aircheck_IntOrNone off = {.is_some = false};
  EXPECT_OK(aircheck_Comparer_expect_from(&made.ok, INT64_MAX, off));
  result = aircheck_Comparer_expect_from(&made.ok, -1, off);
  EXPECT(result.kind == aircheck_NothingOrProblem_failed && result.failed == aircheck_Problem_too_late);

  aircheck_Comparer_finish(&made.ok);
  result = aircheck_Comparer_push_received(&made.ok, nothing);
  EXPECT(result.kind == aircheck_NothingOrProblem_failed && result.failed == aircheck_Problem_finished);
  EXPECT(!aircheck_Comparer_latest_interval(&made.ok).is_some);
  aircheck_drop_Comparer(&made.ok);
}

int main(void) {
  // These come first, the smaller one before the larger, since they read the peak memory.
  test_hours_of_changes_in_steady_memory();
  test_hours_of_lost_packets_in_steady_memory();
  test_mistakes_are_refused();
  follow((Run){.rate = MAX_RATE, .feed_count = 2, .seconds = 30, .search_ms = 10000, .delay_ticks = 5});
  follow((Run){.rate = 8000, .feed_count = 2, .seconds = 400, .search_ms = aircheck_max_search_ms, .delay_ticks = 1190});

  // A tenth of each of these is lapses, so they only match throughout if those are joined.
  follow((Run){.rate = MAX_RATE, .feed_count = 2, .seconds = 30, .search_ms = 10000, .delay_ticks = 5, .ticks_per_lapse = 300});
  follow((Run){.rate = 8000, .feed_count = 2, .seconds = 2 * 3600, .search_ms = 10000, .delay_ticks = 5, .ticks_per_lapse = 300});
}
