import /sim/shortwave { louder, recorded, with_hiss }
import /sim/studio { silence, speech, tone }

fn listed(track: Track) -> List<Frame> { List.filled_by(track.end(), index => track.at(index)) }

fn measured(samples: [i16], rate: SampleRate = 8000) -> List<Frame> {
  var meter = Meter.new(rate, -90), track = Track.new()
  meter.push(samples, edit track)
  meter.finish(edit track)
  listed(track)
}

// Returns the correlation of two runs of patterns.
fn likeness(first: [Frame], second: [Frame]) -> F64 {
  (a, b) = (flattened(first), flattened(second))
  math.dot(a, b) / (math.dot(a, a) * math.dot(b, b)).sqrt()
}

fn flattened(run: [Frame]) -> List<F64> { run.flat_map(frame => frame.pattern.map(x => F64(x))) }

test "a tone's level is its power, at any sample rate" {
  rate = each(8000, 11025, 48000, 768_000)
  level = measured(recorded(tone(each(400.0, 1000.0), 0.1), rate), rate)[4].level
  expect level is some(heard) and -24 <= heard <= -22
}

test "hum and a steady offset are nearly silent" {
  expect measured(recorded(tone(50.0, 0.2)))[9].level is some(level) and level < -50
  expect measured(List.filled(1600, i16(-32768)))[9].level == -120
}

fn pitches(sound: [F64], rate: SampleRate = 8000) -> List<Int> {
  measured(recorded(sound, rate), rate)[2..]
    .filter_map(frame => frame.pitch.map(pitch => Int(pitch)))
}

type Hertz = Int where 300 <= it <= 2800

test "a tone keeps its pitch at another gain and sample rate, and under hiss" (hertz: Hertz) {
  sound = tone(F64(hertz), 0.2)
  sent = pitches(sound)[0]
  heard = pitches(with_hiss(louder(sound, -20.0), -60.0), 48000)
  expect heard.size == 8 and heard.all(pitch => (pitch - sent).abs() <= 3)
}

test "tones that are an octave apart differ in pitch, and hiss has next to none" {
  hertz = each(400.0, 700.0, 1000.0)
  expect pitches(tone(2.0 * hertz, 0.1))[0] - pitches(tone(hertz, 0.1))[0] >= 10
  expect pitches(with_hiss(silence(10.0), -40.0)).size < 25
}

test "digital silence has no pattern" {
  expect measured(List.filled(160, i16(0))) == [Frame { ..missing, level: -120 }]
}

test "patterns depend on the program, and hardly on its gain or sample rate" {
  sound = speech(1, 4.0)
  original = measured(recorded(sound))
  expect likeness(original, measured(recorded(louder(sound, -20.0), 11025), 11025)) > 0.95
  expect likeness(original, measured(recorded(speech(2, 4.0)))).abs() < 0.25
}

test "frames don't drift when 20 ms isn't a whole number of samples" {
  expect measured(List.filled(11025 * 9, i16(0)), 11025).size == 450
  expect measured(List.filled(11025 * 9 + 1, i16(0)), 11025).size == 451
}

test "chunks don't change the frames" (sizes: List<u8>) {
  samples = recorded(speech(1, 0.2), 11025)
  var meter = Meter.new(11025, -90), track = Track.new(), done = 0
  for size in sizes {
    end = min(done + size, samples.size)
    meter.push(samples[done..end], edit track)
    done = end
  }

  meter.push(samples[done..], edit track)
  expect listed(track) == measured(samples, 11025)
}

test "lost samples keep their place, and the frames that they touch are missing" {
  var meter = Meter.new(8000, -90), track = Track.new()
  meter.push(List.filled(170, i16(0)), edit track)
  meter.skip(200, edit track)
  meter.push(List.filled(270, i16(0)), edit track)
  expect listed(track).map(frame => frame.level) == [-120, none, none, -120]
}
