import /sim/shortwave { delayed, part, recorded, with_hiss }
import /sim/studio { music, silence, speech }
import ./frames { Track }
import ./meter { Meter }

fn track_of(sound: [F64]) -> Track {
  var meter = Meter.new(8000, -60), track = Track.new()
  meter.push(recorded(sound), edit track)
  track
}

// Returns the delay that's found, in frames, for the block that begins 6 s into the audio.
fn delay_found(received: [F64], feed: [F64], held: Int? = none) -> Int? {
  scores = Scores.new(Span { start: -200, end: 201 }, 30, track_of(received), track_of(feed))
  find(scores, held).fit?.delay
}

test "a delay is found on either side of zero" {
  sound = if each(true, false) { speech(1, 12.0) } else { music(1, 12.0) }
  expect delay_found(with_hiss(delayed(sound, 1.5), -30.0), sound) == 75
  expect delay_found(with_hiss(part(sound, 1.0, 12.0), -30.0), sound) == -50
}

test "noise, other speech and other music on the same beat don't fit" {
  expect delay_found(with_hiss(silence(12.0), -22.0), speech(1, 12.0), 0) is none
  expect delay_found(speech(2, 12.0), speech(1, 12.0), 0) is none
  expect delay_found(music(2, 12.0), music(1, 12.0)) is none
}

test "a known delay is kept in noise that hides a new one" {
  sound = speech(1, 12.0)
  received = with_hiss(delayed(sound, 1.0), -15.0)
  expect delay_found(received, sound) is none

  // With the noise 7 dB above the program, the peak can be a frame off.
  expect delay_found(received, sound, 50) is some(delay) and 49 <= delay <= 51
}

test "a known delay gives way to a jump, however small" {
  sound = speech(1, 12.0)
  expect delay_found(delayed(sound, 1.0), sound, each(0, 45, 49, 54, 200)) == 50
}

test "a loop fits, and stays at the repeat that's known" {
  bar = speech(1, 2.0)
  sound = List.filled_by(12 * 8000, at => bar[at % bar.size])
  received = with_hiss(delayed(sound, 0.5), -40.0)
  expect delay_found(received, sound) is some(delay) and delay.floor_mod(100) == 25
  expect delay_found(received, sound, -75) == -75 and delay_found(received, sound, 125) == 125
}
