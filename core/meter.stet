// Reduces samples to frames: how loud the audio is in a few bands, and how that is changing.
import math { pi }
import ./frames { Frame, Pitch, Track, band_count, frames_per_second, missing, pattern_length }

// The top band needs the lower limit. The upper one is the highest rate in use for audio.
pub type SampleRate = Int where 8000 <= it <= 768_000

// In hertz. Even a narrow receiver passes all of these bands.
const band_edges = [250.0, 450.0, 700.0, 1050.0, 1500.0, 2150.0, 3000.0]

type Bands = [F64; band_count]

pub type Meter {
  pub readonly rate: SampleRate,
  pub readonly sample_count: Size = 0,
  filters: Filters,
  contour: Contour,
  // For how many more frames a skip throws the patterns off.
  unsure_count: Size = 0,
  // The rest describes the frame that's being filled.
  frame: Size = 0,
  energy: Bands = [0.0; band_count],
  heard_count: Size = 0,
  has_gap: Bool = false,
}

// Changes of loudness below `floor`, which is in dB from full scale, leave no pattern.
pub fn Meter.new(rate: SampleRate, floor: Int) -> Meter {
  Meter { rate, filters: Filters.new(rate), contour: Contour.new(floor) }
}

// Returns the first sample of a frame. Frames differ by a sample if 20 ms isn't a whole number.
pub fn Meter.start_of(self, frame: Size) -> Int { (frame * @rate).ceil_div(frames_per_second) }

// Whether the track has a frame for each whole 20 ms of the samples, and no more.
pub spec fn Meter.has_filled(self, track: Track) -> Bool {
  track.history.size == @frame and @frame * @rate <= 50 * @sample_count < (@frame + 1) * @rate
}

// Measures more samples, and adds each frame that they complete to `track`.
pub fn Meter.push(edit self, samples: [i16], edit track: Track) {
  proved require @has_filled(track) and not track.is_over
  claim track.continues(old track) and track.first == old track.first and not track.is_over
  claim @sample_count == old @sample_count + samples.size and @has_filled(track)

  var done = 0
  while done < samples.size {
    count = min(samples.size - done, @room())
    @filters.add_energy(samples[done..done + count], edit @energy)
    @heard_count += count
    @sample_count += count
    done += count
    if @room() == 0 { track.push(@close_frame()) }
  }
}

// Passes over samples that were lost. Each frame that they touch is missing.
pub fn Meter.skip(edit self, lost_count: Size, edit track: Track) {
  proved require @has_filled(track) and not track.is_over
  claim track.continues(old track) and track.first == old track.first and not track.is_over
  claim @sample_count == old @sample_count + lost_count and @has_filled(track)

  var done = 0
  while done < lost_count {
    count = min(lost_count - done, @room())
    @has_gap = true
    @sample_count += count
    done += count
    if @room() == 0 { track.push(@close_frame()) }
  }
}

// Adds the last, short frame, if there is one. Nothing can be pushed afterward.
pub fn Meter.finish(edit self, edit track: Track) {
  proved require not track.is_over
  claim track.continues(old track) and track.first == old track.first and track.is_over

  if @heard_count > 0 { track.push(@close_frame()) }
  track.close()
}

fn Meter.room(self) -> Int { @start_of(@frame + 1) - @sample_count }

// A pattern is measured against the frames before it. So each that's skipped throws off a few more,
// for up to a second.
const unsure_per_skipped = 3
const most_unsure = 50

fn Meter.close_frame(edit self) -> Frame {
  var frame = Frame { ..missing, is_unsure: true }
  if @has_gap {
    @unsure_count = min(@unsure_count + unsure_per_skipped, most_unsure)
  } else {
    var power = copy @energy
    for edit band in power { band /= F64(@heard_count) }
    level = decibels(power.sum() + digital_silence).round().to_int() else panic("power is finite")
    pattern = @contour.next_pattern(power)
    frame = Frame {
      level: i16(level),
      pattern,
      is_unsure: @unsure_count > 0,
      pitch: pitch_of(power),
    }

    if @unsure_count > 0 { @unsure_count -= 1 }
  }

  @frame += 1
  (@energy, @heard_count, @has_gap) = ([0.0; band_count], 0, false)
  frame
}

// The power that stands for no sound at all, which is -120 dB.
const digital_silence = 1e-12

fn decibels(power: F64) -> F64 { 10.0 * power.log10() }

// A tone that's 4 dB above the hiss has this share of the power in two bands. Hiss seldom does.
const tone_share = 0.7

fn pitch_of(power: Bands) -> Pitch? {
  var low = 0
  for band in 1..band_count - 1 {
    if power[band] + power[band + 1] > power[low] + power[low + 1] { low = band }
  }

  pair = power[low] + power[low + 1]
  if pair <= tone_share * power.sum() + digital_silence { return none }
  Pitch(10 * low + ((10.0 * power[low + 1] / pair).round().to_int() else panic("power is finite")))
}

// For each band, the same two-pole band-pass filter twice in a row.
type Filters {
  gain: Bands,
  feedback: [Bands; 2],
  state: [[Bands; 2]; 2] = [[[0.0; band_count]; 2]; 2],
}

fn Filters.new(rate: SampleRate) -> Filters {
  var filters = Filters { gain: [0.0; band_count], feedback: [[0.0; band_count]; 2] }
  for band in 0..band_count {
    low = (pi * band_edges[band] / F64(rate)).tan()
    high = (pi * band_edges[band + 1] / F64(rate)).tan()
    width = 1.4 * (high - low)  // Two filters in a row are narrower than one.
    scale = 1.0 + width + low * high
    filters.gain[band] = width / scale
    filters.feedback[0][band] = 2.0 * (low * high - 1.0) / scale
    filters.feedback[1][band] = (1.0 - width + low * high) / scale
  }

  filters
}

// Without this, silence would decay into subnormal numbers, which are many times slower.
const subnormal_guard = 1e-20

simd fn Filters.add_energy(edit self, samples: [i16], edit energy: Bands) {
  var state = @state, total = energy
  for sample in samples {
    var signal = [F64(sample) / 32768.0; band_count]
    for stage in 0..2 {
      for band in 0..band_count {
        input = @gain[band] * signal[band]
        output = input + subnormal_guard + state[stage][0][band]
        state[stage][0][band] = state[stage][1][band] - @feedback[0][band] * output
        state[stage][1][band] = -input - @feedback[1][band] * output
        signal[band] = output
      }
    }

    for band in 0..band_count { total[band] += signal[band] * signal[band] }
  }

  (@state, energy) = (state, total)
}

// Follows each band's recent loudness. A pattern is measured against that, so it survives a change
// of gain, a narrow receiver, a compressor, and a fade of only some bands.
type Contour { floor: F64, usual_power: Bands = [0.0; band_count], recent_decibels: Bands }

fn Contour.new(floor: Int) -> Contour {
  power = F64(10).pow(F64(floor) / 10.0) / F64(band_count)
  Contour { floor: power, recent_decibels: [decibels(power); band_count] }
}

// How far the usual power and the recent loudness move toward each new frame.
const usual_step = 0.05
const recent_step = 0.15

// Dips below this share of a band's usual power are leveled, since a receiver's noise fills them.
const dip_floor = 0.2

// All speech rises and falls in every band at once. Removing most of that leaves what tells two
// programs apart.
const common_share = 0.7

// A change of much less than this many dB in each band gives a pattern that's nearly zero.
const slight_change = 1.0

fn Contour.next_pattern(edit self, power: Bands) -> [i8; band_count] {
  var change = [0.0; band_count]
  for band in 0..band_count {
    @usual_power[band] += usual_step * (power[band] - @usual_power[band])
    loudness = decibels(power[band] + dip_floor * @usual_power[band] + @floor)
    change[band] = loudness - @recent_decibels[band]
    @recent_decibels[band] += recent_step * change[band]
  }

  common = common_share * change.sum() / F64(band_count)
  for edit band in change { band -= common }

  // Patterns are scaled to one length, so a crash of static counts no more than any other frame.
  length = (change.sum(x => x * x) + F64(band_count) * slight_change * slight_change).sqrt()
  var pattern = [i8(0); band_count]
  for band in 0..band_count {
    scaled = F64(pattern_length) * change[band] / length
    pattern[band] = i8(scaled.round().to_int() else panic("loudness is finite"))
  }

  pattern
}
