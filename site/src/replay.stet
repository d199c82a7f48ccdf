// Plays a wave a beat at a time.
import ./alarm { Reach, Worm, wave_from }
import ./scene { Playback }
import ./sound

pub const beat_length = 520ms

pub var playback: Playback? = none

pub action play(worms: List<Worm>, reaches: List<Reach>, touched: Int) {
  restart if running

  wave = wave_from(worms, reaches, touched)

  // First the plumes need time to come out.
  @playback = Playback { touched, wave, beat: -1 }
  await sleep(beat_length * 2)
  var beat = 0
  while wave.has(some(beat)) {
    @playback = Playback { touched, wave, beat }
    sound.pop(beat)
    await sleep(beat_length)
    beat += 1
  }

  await sleep(beat_length * 2)
  @playback = none
}

pub fn stop() {
  play.stop()
  @playback = none
}
