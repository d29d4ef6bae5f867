test "a frame keeps its number when earlier ones are forgotten" {
  var track = Track.new()
  for level in 0..5 { track.push(Frame { ..missing, level: i16(level) }) }
  track.forget_before(3)
  expect [-1, 2, 3, 4, 5].map(index => track.at(index).level) == [none, none, 3, 4, none]

  track.forget_before(99)
  expect track.end() == 5
}
