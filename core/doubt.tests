import /sim/shortwave { compressed, recorded, with_hiss }
import /sim/studio { music, rate, silence, speech, tone }
import ./meter { Meter }

// Returns how many frames of the sound's fourth second would count toward a doubt.
fn counted(sound: [F64]) -> Int {
  var meter = Meter.new(rate, -55), feed = Track.new()
  meter.push(recorded(sound), edit feed)
  meter.finish(edit feed)
  List.filled_by(5, index => Int(telling_count(15 + index, feed, 0, -45))).sum()
}

test "a steady tone doesn't count toward a doubt, even with the studio's own noise" {
  expect counted(with_hiss(tone(each(263.0, 440.0, 1000.0, 2500.0), 5.0), each(-150.0, -50.0))) == 0
}

test "speech, level music, applause and an idle feed all count toward a doubt" {
  level_music = compressed(compressed(music(1, 5.0)))
  applause = with_hiss(silence(5.0), -20.0)
  expect counted(each(speech(1, 5.0), level_music, applause, silence(5.0))) == 50
}
