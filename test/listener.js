// Runs in the tab before the page does. It gives the page a clock that moves only when a test
// waits, and an AudioContext whose output can be recorded. So a recording is made by the browser's
// real Web Audio, but doesn't depend on how fast the machine is.
{
  const realSetTimeout = setTimeout;
  const settle = () => new Promise((done) => realSetTimeout(done, 5));

  let now = 0;
  let lastTimer = 0;
  const timers = new Map();
  performance.now = () => now;
  window.clearTimeout = (id) => timers.delete(id);
  window.setTimeout = (run, delay = 0) => {
    timers.set(++lastTimer, { id: lastTimer, due: now + delay, run });
    return lastTimer;
  };

  let audio;
  window.AudioContext = class extends OfflineAudioContext {
    state = "running";
    currentTime = 0;

    constructor() {
      super(2, recording.seconds * recording.sampleRate, recording.sampleRate);
      if (audio) throw new Error("The page made a second AudioContext.");
      audio = this;
    }

    async resume() {
      if (!this.isHeld) this.state = "running";
    }
  };

  const startTimes = new Map();
  OscillatorNode.prototype.start = function (time) {
    startTimes.set(this, time);
    AudioScheduledSourceNode.prototype.start.call(this, time);
  };

  // A tone that's told a second time when to stop is being cut short.
  const stopTimes = new Map();
  const cutLengths = [];
  OscillatorNode.prototype.stop = function (time) {
    if (stopTimes.has(this)) cutLengths.push(time - startTimes.get(this));
    stopTimes.set(this, time);
    AudioScheduledSourceNode.prototype.stop.call(this, time);
  };

  function moveClockTo(time) {
    if (time <= now) return;
    if (audio?.state === "running") audio.currentTime += (time - now) / 1000;
    now = time;
  }

  async function control(label) {
    for (let tries = 0; tries < 2000; tries++) {
      await settle();
      const controls = [...document.querySelectorAll("button, input")];
      const labelOf = (it) => it.ariaLabel ?? (it.labels[0] ?? it).textContent;
      const found = controls.find((it) => labelOf(it) === label);
      if (found) return found;
    }

    throw new Error(`The page has no "${label}".`);
  }

  const steps = {
    async click(label) {
      (await control(label)).click();
    },

    async slide(label, value) {
      const slider = await control(label);
      slider.value = value;
      slider.dispatchEvent(new Event("input", { bubbles: true }));
    },

    async type(label, text) {
      const field = await control(label);
      field.value = text;
      field.dispatchEvent(new Event("input", { bubbles: true }));
      field.dispatchEvent(new Event("change", { bubbles: true }));
    },

    // Timers run up to 40 ms late, as they do on a busy page.
    async wait(seconds) {
      const end = now + seconds * 1000;
      for (;;) {
        const [first] = [...timers.values()].sort((a, b) => a.due - b.due);
        if (!first || first.due > end) return moveClockTo(end);
        timers.delete(first.id);
        moveClockTo(first.due + ((first.id * 17) % 41));
        first.run();
        await settle();
      }
    },

    // Time passes with no timer running, as it does under a closed lid.
    stall(seconds) {
      moveClockTo(now + seconds * 1000);
    },

    // The browser stops the audio clock. Once it lets go, the page has to ask for sound again.
    holdSound() {
      Object.assign(audio, { state: "suspended", isHeld: true });
    },

    releaseSound() {
      audio.isHeld = false;
    },
  };

  window.takeSteps = async (script) => {
    for (const [name, ...values] of script) {
      await steps[name](...values);
      await settle();
    }
  };

  // Returns the samples for each ear, in base64, from when the page made its AudioContext. It also
  // counts the tones that are still sounding after the last step, and times those that were cut.
  window.record = async (script) => {
    await takeSteps(script);
    const buffer = await audio.startRendering();
    const ears = [0, 1].map((ear) => {
      const bytes = new Uint8Array(buffer.getChannelData(ear).buffer);
      return btoa(Array.from(bytes, (byte) => String.fromCharCode(byte)).join(""));
    });

    const unfinished = [...stopTimes.values()].filter((time) => time > audio.currentTime);
    return { ears, tonesAtEnd: unfinished.length, cutLengths };
  };
}
