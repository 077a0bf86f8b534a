// The hiss of the jets, which gets louder and deeper as more water flows. It starts off.
import browser
import ./workshop

data Speaker { context: AudioContext, tone: BiquadFilterNode, volume: GainNode }

pub var is_on = false

// A browser allows sound only after a click, so this is made when it's first turned on.
var speaker: Speaker? = none
var is_page_visible = true

pub fn toggle() {
  if @speaker is none and window.supports("AudioContext") { @speaker = build_speaker() }
  @is_on = not @is_on and @speaker is not none
}

fn build_speaker() -> Speaker {
  context = AudioContext()
  length = 96_000
  noise = AudioBuffer(length: length, sample_rate: 48_000)
  noise.copy_to_channel(List.filled_by(length, _ => F32(Random.below(2001) - 1000) / 1000.0), 0)
  source = AudioBufferSourceNode(context, buffer: noise, loop_value: true)
  tone = BiquadFilterNode(context, type: :bandpass, q: 0.6)
  volume = GainNode(context, gain: 0)
  source.connect(tone)
  tone.connect(volume)
  volume.connect(context.destination)
  source.start()
  Speaker { context, tone, volume }
}

task watch_visibility {
  loop {
    await Window.wait_for(["visibilitychange"])
    @is_page_visible = Window.is_visible()
  }
}

live rate = if @is_on and @is_page_visible { workshop.fountain.supplied.ml } else { 0 }

task follow_water {
  restart on @rate

  Speaker { context, tone, volume } = @speaker else return
  strength = min(F64(@rate) / 900.0, 1.0).sqrt()
  volume.gain.set_target_at_time(0.16 * strength, context.current_time, 0.2)
  tone.frequency.set_target_at_time(3600.0 - 2400.0 * strength, context.current_time, 0.2)
}
