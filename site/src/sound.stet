// A few small sounds, made with Web Audio.
import browser
import storage
import ./rules/cues { Cue }

live choice = storage.slot("chameleon-muted", false)
pub live is_muted = @choice.value

// Every note goes to the speaker by way of `outlet`.
data Audio { context: AudioContext, outlet: GainNode }

var audio: Audio? = none

// A note slides from one frequency to another, and starts `after` this many seconds.
data Note { from: F64, to: F64, after: F64 = 0.0, seconds: F64, volume: F64 = 0.12 }

// The browser's sound is behind a port, so that a test can listen in its place.
pub port Speaker {
  is_awake() -> Bool
  wake()
  play(cue: Cue)
}

pub fn toggle() {
  @choice.set(not @is_muted)
  wake()
}

// A browser may only let sound start during a click, a tap or a key press, so call this from one.
pub fn wake() {
  if not @is_muted and not Speaker.is_awake() { Speaker.wake() }
}

// A sleeping speaker would save its notes up, and play them all at once when it woke.
pub fn play(cue: Cue) {
  if not @is_muted and Speaker.is_awake() { Speaker.play(cue) }
}

pub data WebAudio {}

pub WebAudio is Speaker {
  fn is_awake(self) -> Bool { sound.audio is some(made) and made.context.state == :running }

  fn wake(self) {
    if not window.supports("AudioContext") { return }
    context = sound.audio?.context else AudioContext()

    // A new outlet cuts off the rest of any note that was sounding when it fell asleep.
    if sound.audio is some(made) { made.outlet.disconnect() }
    outlet = GainNode(context)
    outlet.connect(context.destination)
    sound.audio = Audio { context, outlet }
    resume(context)
  }

  fn play(self, cue: Cue) {
    made = sound.audio else return
    for note in notes_for(cue) { sound_note(made, note, cue is :chatter | :caught) }
  }
}

// A browser that refuses may fail or may never answer. Either way, the next press asks again.
action resume(context: AudioContext) {
  restart if running

  await context.resume() catch _ {}
}

fn notes_for(cue: Cue) -> List<Note> {
  match cue {
    :click => [Note { from: 880.0, to: 990.0, seconds: 0.07 }]
    :vanish => rising([587.3, 880.0, 1174.7], 0.07)
    :gulp => [Note { from: 700.0, to: 160.0, seconds: 0.22, volume: 0.22 }]
    :look_up => [Note { from: 180.0, to: 260.0, seconds: 0.35, volume: 0.18 }]
    :chatter => rattle(4)
    :home => rising([440.0, 587.3, 740.0, 880.0, 1174.7], 0.11)
    :caught => rattle(9)
  }
}

fn rising(frequencies: [F64], gap: F64) -> List<Note> {
  List.filled_by(frequencies.size, index => {
    Note { from: frequencies[index], to: frequencies[index], after: gap * F64(index), seconds: 0.6 }
  })
}

fn rattle(count: Size) -> List<Note> {
  List.filled_by(count, index => {
    Note { from: 1300.0, to: 600.0, after: 0.085 * F64(index), seconds: 0.08, volume: 0.08 }
  })
}

fn sound_note(through: Audio, note: Note, is_harsh: Bool) {
  context = through.context
  start = context.current_time + note.after
  end = start + note.seconds
  tone = OscillatorNode(context, type: if is_harsh { :sawtooth } else { :triangle })
  tone.frequency.set_value_at_time(note.from, start)
  tone.frequency.exponential_ramp_to_value_at_time(note.to, end)
  volume = GainNode(context)
  volume.gain.set_value_at_time(note.volume, start)
  volume.gain.exponential_ramp_to_value_at_time(0.001, end)
  tone.connect(volume)
  volume.connect(through.outlet)
  tone.start(start)
  tone.stop(end)
}
