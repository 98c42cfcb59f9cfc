// Listens in on the page's audio. This is loaded before the page's own script.
window.ears = {
  // The page's newest AudioContext.
  context: null,

  // For each try at starting or waking the audio, the person's event that it was made during.
  tries: [],

  // How many notes the page has played, and whether any sound has reached the loudspeaker.
  notes: 0,
  wasLoud: false,

  // How the browser refuses to start the audio, if it does: "throw", "reject" or "never answer".
  refusal: null,

  // Whether anything is reaching the loudspeaker.
  isLoud() {
    if (this.context?.state != "running") return false
    const samples = new Float32Array(this.context.meter.fftSize)
    this.context.meter.getFloatTimeDomainData(samples)
    return samples.some(sample => sample != 0)
  },
}

{
  const noteTry = () => ears.tries.push(window.event?.isTrusted ? window.event.type : "no event")

  window.AudioContext = class extends AudioContext {
    constructor() {
      noteTry()
      if (ears.refusal == "throw") throw new DOMException("Refused", "NotSupportedError")
      super()
      this.meter = new AnalyserNode(this)
      this.meter.connect(super.destination)
      if (ears.refusal) this.suspend()
      ears.context = this
    }

    get destination() { return this.meter }

    resume() {
      noteTry()
      if (ears.refusal == "never answer") return new Promise(() => {})
      if (ears.refusal) return Promise.reject(new DOMException("Refused", "InvalidStateError"))
      return super.resume()
    }
  }

  const { start } = AudioScheduledSourceNode.prototype
  AudioScheduledSourceNode.prototype.start = function (when) {
    ears.notes += 1
    start.call(this, when)
  }

  setInterval(() => ears.wasLoud ||= ears.isLoud(), 10)
}
