import browser
import storage
import ./tunes { Cue, Note }

live choice = storage.slot("muted", false)
pub live is_muted = @choice.value

// A browser allows sound only after a click or a key press, so this is made for the first note.
var audio: AudioContext? = none

// Every note goes through this, so that unplugging it stops even those that are yet to start.
var outlet: GainNode? = none

task fall_silent {
  run while @is_muted

  Speaker.hush()
}

pub fn toggle() { @choice.set(not @is_muted) }

pub fn sound(cue: Cue) {
  if not @is_muted { Speaker.play(cue) }
}

// Sounds leave by a port, where a test can hear them.
pub port Speaker {
  play(cue: Cue)
  hush()
}

pub data WebAudio {}

pub WebAudio is Speaker {
  fn play(self, cue: Cue) { start_notes(cue) }
  fn hush(self) { unplug() }
}

fn unplug() {
  if @outlet is some(plugged) { plugged.disconnect() }
  @outlet = none
}

fn start_notes(cue: Cue) {
  if not window.supports("AudioContext") { return }
  if @audio is none { @audio = AudioContext() }
  context = @audio else return
  plugged = @outlet else GainNode(context)
  plugged.connect(context.destination)
  @outlet = plugged
  for note in tunes.notes(cue) { schedule(context, plugged, note) }
}

fn schedule(context: AudioContext, plugged: GainNode, note: Note) {
  start = context.current_time + note.start
  end = start + note.length
  tone = OscillatorNode(context, type: if note.is_harsh { :sawtooth } else { :sine })
  tone.frequency.set_value_at_time(note.from, start)
  tone.frequency.exponential_ramp_to_value_at_time(note.to, end)
  loudness = GainNode(context)
  loudness.gain.set_value_at_time(note.volume, start)
  loudness.gain.exponential_ramp_to_value_at_time(0.001, end)
  tone.connect(loudness)
  loudness.connect(plugged)
  tone.start(start)
  tone.stop(end)
}
