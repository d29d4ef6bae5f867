// Writes two studio feeds and a receiver's eventful copy into dist/demo, for the C monitor to read.
import io
import ./shortwave { Fade, compressed, delayed, faded_with_gain_control, part, recorded, with_echo }
import ./studio { music, silence, speech }

fn save(name: Path, sound: [F64], rate: Int) {
  io.save(name, recorded(sound, rate).flat_map(sample => copy u16.wrap(sample).le_bytes()[..]))
}

fn main() {
  english = speech(1, 12.0) + silence(5.0) + speech(2, 73.0) + music(3, 30.0)
  french = speech(4, 120.0)

  // The studio pauses from 12 s to 17 s, and the signal fades from 25 s to 41 s. Then come dead air
  // and the wrong language, and near the end the network loses half a second.
  sent = part(english, 0.0, 50.0)
    + silence(10.0)
    + part(french, 60.0, 80.0)
    + part(english, 80.0, 105.0)
    + part(english, 105.5, 120.0)
  arriving = delayed(with_echo(compressed(sent)), 1.4)
  received = faded_with_gain_control(arriving, Fade { from: 25.0, to: 41.0 }, -40.0)

  io.make_folders("dist/demo")
  save("dist/demo/english.raw", english, 48000)
  save("dist/demo/french.raw", french, 44100)
  save("dist/demo/received.raw", received, 12000)
}
