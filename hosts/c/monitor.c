// A small monitor, with files in place of connections. It prints a line for each interval.
#include <errno.h>
#include <math.h>
#include <stdio.h>
#include <stdlib.h>
#include <string.h>
#include <unistd.h>
#include "aircheck.h"

static const char usage[] =
  "usage: monitor [-e FEED] [-g GUESS_MS] [-l LAPSE_MS] [-s SEARCH_MS] [-c SECONDS:FEED]... RATE:RECEIVED RATE:FEED...\n"
  "Each file has raw mono samples, signed 16-bit little-endian, at RATE samples a second.\n"
  "With -l, a stretch of up to LAPSE_MS that's too noisy to judge is joined to like neighbors.\n"
  "Each -c changes the expected feed at a time in the received audio. With SECONDS:off, none is expected.";

enum { MAX_CHUNK = 4096 };

typedef struct {
  const char *path;
  FILE *file;  // NULL once it has ended.
  int64_t rate;
  int64_t position;
} Stream;

typedef struct {
  double seconds;
  aircheck_IntOrNone feed;
} Change;

static void fail(const char *what, const char *why) {
  fprintf(stderr, "monitor: %s: %s\n", what, why);
  exit(1);
}

static void fail_usage(void) {
  fprintf(stderr, "%s\n", usage);
  exit(2);
}

static void fail_problem(aircheck_Problem problem) {
  static const char *const messages[] = {
    [aircheck_Problem_bad_sample_rate] = "a rate isn't from 8000 to 768000",
    [aircheck_Problem_bad_search] = "the search isn't from 0 to 120000 ms",
    [aircheck_Problem_bad_level] = "a level isn't from -100 to 0 dB",
    [aircheck_Problem_no_such_feed] = "there's no such feed",
    [aircheck_Problem_finished] = "the comparison is over",
    [aircheck_Problem_too_late] = "a change comes too late",
    [aircheck_Problem_bad_lapse] = "the longest lapse isn't from 0 to 5000 ms",
  };
  fail("refused", messages[problem]);
}

static void check(aircheck_NothingOrProblem result) {
  if (result.kind == aircheck_NothingOrProblem_failed) fail_problem(result.failed);
}

// Reads a number that's followed by the character `end`.
static int32_t parse_number(const char *text, char end) {
  char *rest;
  long long number = strtoll(text, &rest, 10);
  if (rest == text || *rest != end || number < INT32_MIN || number > INT32_MAX) fail_usage();
  return (int32_t)number;
}

static Change parse_change(const char *text) {
  char *rest;
  Change change = {.seconds = strtod(text, &rest)};
  if (rest == text || *rest != ':') fail_usage();
  change.feed.is_some = strcmp(rest + 1, "off") != 0;
  if (change.feed.is_some) change.feed.value = parse_number(rest + 1, '\0');
  return change;
}

// Returns the sample that's playing at a time. A decimal fraction can fall just short of it.
static int64_t sample_at(double seconds, int64_t rate) {
  double sample = floor(seconds * (double)rate + 0.001);
  if (!(fabs(sample) < 0x1p63)) fail_usage();
  return (int64_t)sample;
}

static Stream open_stream(const char *argument) {
  Stream stream = {.rate = parse_number(argument, ':')};
  stream.path = strchr(argument, ':') + 1;
  stream.file = fopen(stream.path, "rb");
  if (!stream.file) fail(stream.path, strerror(errno));
  return stream;
}

// Reads a chunk of some uneven size, as a network would give. It's empty at the end of the file.
static size_t read_chunk(Stream *stream, int16_t samples[MAX_CHUNK]) {
  if (!stream->file) return 0;
  unsigned char bytes[2 * MAX_CHUNK];
  size_t size = fread(bytes, 1, 2 * (size_t)(1 + rand() % MAX_CHUNK), stream->file);
  if (ferror(stream->file)) fail(stream->path, strerror(errno));
  if (size % 2) fail(stream->path, "it ends in the middle of a sample");
  if (size == 0) {
    fclose(stream->file);
    stream->file = NULL;
  }

  for (size_t i = 0; i < size / 2; i++) samples[i] = (int16_t)(bytes[2 * i] | bytes[2 * i + 1] << 8);
  stream->position += (int64_t)size / 2;
  return size / 2;
}

// Returns the open stream that's furthest behind, or -1 if they have all ended.
static int next_stream(const Stream *streams, int count) {
  int next = -1;
  for (int i = 0; i < count; i++) {
    if (!streams[i].file) continue;
    double seconds = (double)streams[i].position / streams[i].rate;
    if (next < 0 || seconds < (double)streams[next].position / streams[next].rate) next = i;
  }
  return next;
}

static void print_intervals(aircheck_Comparer *comparer, int64_t rate, bool shows_expected) {
  aircheck_IntervalOrNone next;
  while ((next = aircheck_Comparer_next_interval(comparer)).is_some) {
    aircheck_Interval interval = next.value;
    printf("%7.2f %7.2f  ", (double)interval.start / rate, (double)interval.end / rate);
    switch (interval.verdict.kind) {
      case aircheck_Verdict_matching: printf("matching"); break;
      case aircheck_Verdict_silent: printf("silent"); break;
      case aircheck_Verdict_other_feed: printf("carrying feed %lld", (long long)interval.verdict.other_feed); break;
      case aircheck_Verdict_too_noisy: printf("too noisy to judge"); break;
      case aircheck_Verdict_off_air: printf("off air"); break;
    }
    if (interval.delay_ms.is_some) printf(", delay %lld ms", (long long)interval.delay_ms.value);
    if (shows_expected) {
      if (interval.expected_feed.is_some) printf(", expected feed %lld", (long long)interval.expected_feed.value);
      else printf(", expected nothing");
    }
    printf("\n");
    if (fflush(stdout) != 0) fail("standard output", strerror(errno));
  }
}

int main(int argc, char **argv) {
  aircheck_Settings settings = aircheck_Settings_standard();
  Change changes[argc];
  int change_count = 0;
  for (int option; (option = getopt(argc, argv, "c:e:g:l:s:")) != -1;) {
    if (option == 'c') changes[change_count++] = parse_change(optarg);
    else if (option == 'e') settings.expected_feed = parse_number(optarg, '\0');
    else if (option == 'g') settings.delay_guess_ms = parse_number(optarg, '\0');
    else if (option == 'l') settings.longest_lapse_ms = parse_number(optarg, '\0');
    else if (option == 's') settings.search_ms = parse_number(optarg, '\0');
    else fail_usage();
  }

  // The first stream is the receiver, and the rest are the feeds.
  int count = argc - optind;
  if (count < 2) fail_usage();
  Stream streams[count];
  int64_t rates[count];
  for (int i = 0; i < count; i++) {
    streams[i] = open_stream(argv[optind + i]);
    rates[i] = streams[i].rate;
  }

  aircheck_IntSlice feed_rates = {rates + 1, (size_t)count - 1};
  aircheck_ComparerOrProblem made = aircheck_Comparer_new(rates[0], feed_rates, &settings);
  if (made.kind == aircheck_ComparerOrProblem_failed) fail_problem(made.failed);
  aircheck_Comparer *comparer = &made.ok;
  for (int i = 0; i < change_count; i++) {
    check(aircheck_Comparer_expect_from(comparer, sample_at(changes[i].seconds, rates[0]), changes[i].feed));
  }

  for (int i; (i = next_stream(streams, count)) >= 0;) {
    int16_t samples[MAX_CHUNK];
    aircheck_I16Slice chunk = {samples, read_chunk(&streams[i], samples)};
    if (i == 0) check(aircheck_Comparer_push_received(comparer, chunk));
    else check(aircheck_Comparer_push_feed(comparer, i - 1, chunk));
    print_intervals(comparer, rates[0], change_count > 0);
  }

  aircheck_Comparer_finish(comparer);
  print_intervals(comparer, rates[0], change_count > 0);
  aircheck_drop_Comparer(comparer);
}
