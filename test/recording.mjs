// Records the samples that the page's real synthesizer makes, and measures them.

const sampleRate = 32_000

// This runs in the page, and gives it an audio context that renders into memory. The sound's clock
// moves a slice at a time, and waits for the page's timers, so a slow machine records the same.
async function capture(sampleRate, seconds, presses) {
  const slice = 0.04
  const context = new OfflineAudioContext(1, Math.round(seconds * sampleRate), sampleRate)
  Object.defineProperty(context, "state", { value: "running" })
  window.AudioContext = function () { return context }

  let rendering
  for (let slices = 1; slices * slice < seconds - slice; slices++) {
    while (presses.length > 0 && presses[0].at <= context.currentTime) {
      const { label } = presses.shift()
      const controls = [...document.querySelectorAll("button, label")]
      controls.find(control => control.textContent.trim() === label).click()
    }

    await new Promise(resolve => setTimeout(resolve, slice * 1000))
    const paused = context.suspend(slices * slice)
    if (rendering) await context.resume()
    else rendering = context.startRendering()
    await paused
  }

  await context.resume()
  return [...(await rendering).getChannelData(0)]
}

// Each press has a control's `label`, and the time that it's pressed `at`.
export async function record(tab, song, seconds, presses) {
  // The page reads this key only if it has saved nothing of its own.
  await tab.forget()
  await tab.run(text => localStorage.setItem("song", text), JSON.stringify(song))
  await tab.load()
  return new Sound(await tab.run(capture, sampleRate, seconds, presses))
}

// This is 80 dB below full scale.
const isAudible = sample => Math.abs(sample) > 0.0001

class Sound {
  constructor(samples) { this.samples = samples }

  // The time of the first sound, in seconds.
  get onset() { return this.samples.findIndex(isAudible) / sampleRate }

  get isSilent() { return !this.samples.some(isAudible) }

  get peak() { return this.samples.reduce((peak, sample) => Math.max(peak, Math.abs(sample)), 0) }

  between(from, to = this.samples.length / sampleRate) {
    const [first, end] = [from, to].map(seconds => Math.round(seconds * sampleRate))
    if (!(0 <= first && first < end && end <= this.samples.length)) {
      throw new Error(`Nothing was recorded from ${from} s to ${to} s.`)
    }

    return new Sound(this.samples.slice(first, end))
  }

  // The amplitude at a MIDI pitch, by Goertzel's algorithm under a Hann window.
  level(pitch) {
    const size = this.samples.length
    this.windowed ??= this.samples.map((sample, i) => sample * Math.sin(Math.PI * i / size) ** 2)
    const hertz = 440 * 2 ** ((pitch - 69) / 12)
    const feedback = 2 * Math.cos(2 * Math.PI * hertz / sampleRate)
    let last = 0, before = 0
    for (const sample of this.windowed) [last, before] = [sample + feedback * last - before, last]

    return 4 * Math.sqrt(last ** 2 + before ** 2 - feedback * last * before) / size
  }

  // The loudest pitch from C1 to C8, to a tenth of a semitone.
  get pitch() {
    const levels = Array.from({ length: 841 }, (_, tenths) => this.level(24 + tenths / 10))
    return 24 + levels.indexOf(Math.max(...levels)) / 10
  }
}
