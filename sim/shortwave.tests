import ./studio { level, music, speech, tone }

test "programs are at a broadcast level, and repeat with their seed" {
  expect -26.0 < level(speech(1, 10.0)) < -19.0 and -26.0 < level(music(1, 10.0)) < -19.0
  expect speech(1, 1.0) == speech(1, 1.0) and speech(1, 1.0) != speech(2, 1.0)
}

test "a fade leaves only the hiss, which gain control brings up to the program's level" {
  sound = speech(1, 10.0)
  fade = Fade { from: 1.0, to: 9.0 }
  expect level(part(faded(sound, fade, -40.0), 4.0, 6.0)).is_near(-40.0, 0.5)
  expect level(part(faded_with_gain_control(sound, fade, -40.0), 4.0, 6.0)).is_near(-22.0, 0.5)
}

test "a recording lasts as long at any rate" {
  expect recorded(tone(440.0, 2.0), 11025).size == 22050
}
