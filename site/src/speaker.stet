// Plays notes through the browser. It's behind a port so that a test can listen.
import browser
import ./sheet { Outcome }
import ./voices { Note }

pub port Speaker {
  // A browser allows sound only once it has seen a press, so call this during each one.
  wake()
  play(note: Note)
}

pub data BrowserSpeaker {}

pub BrowserSpeaker is Speaker {
  fn wake(self) { start_audio() }
  fn play(self, note: Note) { play_note(note) }
}

data Audio { context: AudioContext, output: AudioNode, buffers: Map<(Outcome, Int), AudioBuffer> }

var audio: Audio? = none

action start_audio() {
  overlap if running

  // Outside a press, a request for sound would never be answered.
  if window.supports("UserActivation") and not navigator.user_activation.is_active { return }
  if @audio is none and window.supports("AudioContext") { @audio = new_audio() }
  context = @audio?.context else return
  if context.state != :running {
    await context.resume() catch _ {}
  }
}

fn new_audio() -> Audio {
  context = AudioContext()

  // This keeps a rope's worth of bursts from being much louder than one.
  limiter =
    DynamicsCompressorNode(context, threshold: -10.0, ratio: 8.0, attack: 0.002, release: 0.1)
  limiter.connect(context.destination)

  var buffers = Map<(Outcome, Int), AudioBuffer>()
  for outcome in Outcome.all {
    for variant in 0..voices.variant_count {
      levels = voices.samples(outcome, variant)
      buffer = AudioBuffer(length: levels.size, sample_rate: voices.sample_rate)
      buffer.copy_to_channel(Float32Array(levels), 0)
      buffers[(outcome, variant)] = buffer
    }
  }

  Audio { context, output: limiter, buffers }
}

fn play_note(note: Note) {
  ready = @audio else return

  // Notes that were started while sound is blocked would all come out at once, later.
  if ready.context.state != :running { return }
  buffer = ready.buffers.get((note.outcome, note.variant))
  source = AudioBufferSourceNode(ready.context, buffer: buffer, playback_rate: note.speed)
  volume = GainNode(ready.context, gain: note.volume)
  panner = StereoPannerNode(ready.context, pan: note.pan)
  source.connect(volume)
  volume.connect(panner)
  panner.connect(ready.output)

  // Scattering a frame's notes over its length makes a crackle, and not a buzz at the frame rate.
  source.start(ready.context.current_time + F64(Random.below(16)) / 1000.0)
}
