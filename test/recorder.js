// Runs in the page, and records whatever reaches Web Audio's destination. The page gets Chromium's
// own offline context in place of a live one, and its timers follow the sound as it's rendered. So
// a recording is the same on any machine, however slow.
{
  const sampleRate = 20_000
  const longestSeconds = 20

  // Web Audio renders this many samples at a time.
  const quantum = 128

  let context = null
  let nowMs = 0
  let lastTimer = 0
  const timers = new Map()

  performance.now = () => nowMs
  window.clearTimeout = id => timers.delete(id)
  window.setTimeout = (run, ms = 0) => {
    timers.set(++lastTimer, { run, dueMs: nowMs + ms })
    return lastTimer
  }

  window.AudioContext = class extends OfflineAudioContext {
    isAwake = false
    rendered = 0

    constructor() {
      super(1, longestSeconds * sampleRate, sampleRate)
      if (context) throw new Error("the page made a second AudioContext")
      context = this
    }

    // As in the strictest browsers, there's no sound until the page asks for it.
    async resume() { this.isAwake = true }

    async renderQuantum() {
      this.rendered += quantum
      const paused = this.suspend((this.rendered - 0.5) / sampleRate)
      if (this.recording) await super.resume()
      else this.recording = this.startRendering()
      await paused
    }

    async finish() {
      await super.resume()
      return (await this.recording).getChannelData(0)
    }
  }

  async function control(label) {
    for (let frames = 0; frames < 100; frames++) {
      await new Promise(requestAnimationFrame)
      const found = [...document.querySelectorAll("button, input, [role=tab] strong")]
        .find(element => (element.ariaLabel ?? element.textContent) === label)
      if (found) return found
    }

    throw new Error(`the page has no "${label}"`)
  }

  async function pass(seconds) {
    if (!context?.isAwake) throw new Error("the page hasn't started its audio")
    for (let done = 0; done < seconds * sampleRate; done += quantum) {
      await context.renderQuantum()
      nowMs += 1000 * quantum / sampleRate
      for (const [id, timer] of [...timers]) {
        if (timer.dueMs <= nowMs && timers.delete(id)) timer.run()
      }

      // The page finishes what its timers began before any more is rendered.
      await scheduler.postTask(() => {})
    }
  }

  // Takes each step in turn, and gives the sound of each `wait`.
  window.record = async steps => {
    const spans = []
    for (const { click, slide, to, wait } of steps) {
      if (click) {
        (await control(click)).click()
      } else if (slide) {
        const slider = await control(slide)
        slider.value = to
        slider.dispatchEvent(new Event("input", { bubbles: true }))
      } else {
        await new Promise(requestAnimationFrame)
        const from = context?.rendered
        await pass(wait)
        spans.push([from, context.rendered])
      }
    }

    const samples = await context.finish()
    return spans.map(([from, to]) => [...samples.subarray(from, to)])
  }
}
