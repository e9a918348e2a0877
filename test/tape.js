// Runs before the page does, and gives it an AudioContext that plays onto a tape. Chromium still
// runs the page's own graph of nodes, but only when told to, so no check depends on timing.
const tape = {
  rate: 24000,
  seconds: 30,
  context: null,
  rendering: null,
  isAsleep: false,
  boost: 1,

  // Lets that much sound play, and returns where on the tape it begins and ends.
  async run(seconds) {
    if (!this.context || this.isAsleep) return [0, 0]
    const from = Math.round(this.context.currentTime * this.rate)
    const reached = OfflineAudioContext.prototype.suspend.call(this.context, from / this.rate + seconds)
    this.roll()
    await reached
    return [from, from + Math.round(seconds * this.rate)]
  },

  roll() {
    if (this.rendering) OfflineAudioContext.prototype.resume.call(this.context)
    else this.rendering = this.context.startRendering()
  },

  // The whole tape, as 32-bit floats in base64.
  async finish() {
    if (!this.context) return ""
    this.roll()
    const reader = new FileReader()
    reader.readAsDataURL(new Blob([(await this.rendering).getChannelData(0)]))
    await new Promise(done => (reader.onload = done))
    return reader.result.split(",")[1]
  },
}

window.AudioContext = class extends OfflineAudioContext {
  constructor() {
    if (tape.context) throw new Error("the tape can only hear one AudioContext")
    super(1, tape.seconds * tape.rate, tape.rate)
    tape.context = this
  }

  get state() { return tape.isAsleep ? "suspended" : "running" }
  async suspend() { tape.isAsleep = true }
  async resume() { tape.isAsleep = false }
}

const copyToChannel = AudioBuffer.prototype.copyToChannel
AudioBuffer.prototype.copyToChannel = function (samples, ...rest) {
  copyToChannel.call(this, samples.map(sample => sample * tape.boost), ...rest)
}

// The page ends a roar by the real clock, which on a slow machine could get ahead of the tape.
const setRealTimeout = window.setTimeout.bind(window)
window.setTimeout = (run, ms, ...rest) => (ms >= 1000 ? 0 : setRealTimeout(run, ms, ...rest))
