// Where the chimes are played. It's a port so that a test can listen.
import browser

pub port Speaker {
  ring(frequency: F64, seconds: F64, delay: F64)

  // Plays any chimes that were rung before the browser allowed sound.
  wake()
}

// A browser allows sound only after a click or a key press, so this is made for the first note.
var audio: AudioContext? = none

pub data BrowserSpeaker {}

pub BrowserSpeaker is Speaker {
  // Struck glass has a second, fainter tone at about 2.76 times its pitch.
  fn ring(self, frequency: F64, seconds: F64, delay: F64) {
    if speaker.audio is none and window.supports("AudioContext") { speaker.audio = AudioContext() }
    context = speaker.audio else return
    start = context.current_time + delay
    for (ratio, loudness) in [(1.0, 0.11), (2.76, 0.02)] {
      tone = OscillatorNode(context, frequency: frequency * ratio, type: :sine)
      volume = GainNode(context, gain: 0.0)
      volume.gain.set_value_at_time(0.0, start)
      volume.gain.linear_ramp_to_value_at_time(loudness, start + 0.005)
      volume.gain.exponential_ramp_to_value_at_time(0.0001, start + seconds)
      tone.connect(volume)
      volume.connect(context.destination)
      tone.start(start)
      tone.stop(start + seconds)
    }
  }

  fn wake(self) { resume() }
}

// If the browser refuses, the next tap asks again.
action resume() {
  restart if running

  if @audio is some(context) and context.state == :suspended {
    await context.resume() catch _ {}
  }
}
