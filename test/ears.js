// Stands in for the page's AudioContext. Its nodes are the browser's own, but it plays into a
// recording, and its clock follows the page's, so nothing depends on how busy the machine is.
window.ears = { notes: [], secondsToSynthesize: 0, hasEcho: true };

{
  const sampleRate = 48000;
  const tick = 1024 / sampleRate; // A real audio clock moves in steps too.
  let context;

  // The time that a slow device would spend on synthesis passes on the page's clock too.
  let secondsBusy = 0;
  const idleTime = performance.now.bind(performance);
  performance.now = () => idleTime() + 1000 * secondsBusy;

  window.AudioContext = class extends OfflineAudioContext {
    #madeAt = performance.now();

    constructor() {
      super(2, 20 * sampleRate, sampleRate);
      context = this;
    }

    get state() {
      return "running";
    }

    get currentTime() {
      const seconds = (performance.now() - this.#madeAt) / 1000;
      return Math.floor(seconds / tick) * tick;
    }
  };

  const overhear = (type, name, listener) => {
    const original = type.prototype[name];
    type.prototype[name] = function (...args) {
      listener(this, ...args);
      return original.apply(this, args);
    };
  };

  overhear(AudioBuffer, "copyToChannel", (buffer, samples) => {
    const isEcho = buffer.numberOfChannels > 1;
    if (!isEcho) secondsBusy += ears.secondsToSynthesize;
    else if (!ears.hasEcho) samples.fill(0);
  });

  overhear(AudioNode, "connect", (node, next) => (node.next = next));

  // A note that's started late begins at once.
  overhear(AudioBufferSourceNode, "start", (source, when = 0) => {
    source.note = {
      start: Math.max(when, context.currentTime),
      semitones: pitchOf(source),
      pan: source.next.next.pan.value,
    };
    ears.notes.push(source.note);
  });

  overhear(AudioScheduledSourceNode, "stop", ({ note }, when) => (note.length = when - note.start));

  // The lowest pitch that stands out in a sound, in semitones above middle C.
  const pitchOf = ({ buffer, playbackRate, detune }) => {
    const rate = buffer.sampleRate * playbackRate.value * 2 ** (detune.value / 1200);
    const strengths = Array.from({ length: 60 }, (_, key) =>
      strengthOf(buffer.getChannelData(0), (110 * 2 ** (key / 12)) / rate)
    );
    const floor = 0.1 * Math.max(...strengths);
    return strengths.findIndex((it, key) => it > floor && it > strengths[key + 1]) - 15;
  };

  // How much of one frequency there is, by Goertzel's method.
  const strengthOf = (samples, cyclesPerSample) => {
    const turn = 2 * Math.cos(2 * Math.PI * cyclesPerSample);
    let [last, before] = [0, 0];
    for (const sample of samples) [last, before] = [sample + turn * last - before, last];
    return Math.sqrt(last * last + before * before - turn * last * before);
  };

  ears.findPeaks = async (slicesASecond) => {
    const recording = await context.startRendering();
    const peaks = Array(slicesASecond * recording.duration).fill(0);
    for (const side of [0, 1]) {
      recording.getChannelData(side).forEach((sample, at) => {
        const slice = Math.floor((slicesASecond * at) / sampleRate);
        peaks[slice] = Math.max(peaks[slice], Math.abs(sample));
      });
    }
    ears.peaks = peaks;
  };
}
