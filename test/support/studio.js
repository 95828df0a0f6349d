// Renders the page's own audio graph offline, with each knock moved to a second of its own, so that
// it can be measured apart from the others.
{
  const rate = 32000;
  const mostKnocks = 200;
  let room;
  let started = 0;

  window.AudioContext = class extends OfflineAudioContext {
    constructor() {
      super(2, (mostKnocks + 1) * rate, rate);
      room = this;
    }

    get state() { return "running"; }
    get currentTime() { return 1; }
  };

  const start = AudioBufferSourceNode.prototype.start;
  AudioBufferSourceNode.prototype.start = function (when = 0, ...rest) {
    start.call(this, Math.max(when, room.currentTime) + started++, ...rest);
  };

  const energy = wave => wave.reduce((sum, sample) => sum + sample * sample, 0);

  const measure = (left, right) => {
    const wave = left.map((sample, i) => sample + right[i]);
    const onset = wave.findIndex(sample => Math.abs(sample) > 0.001);
    const attack = wave.slice(onset, onset + rate / 50);
    return {
      peak: Math.max(...left.map(Math.abs), ...right.map(Math.abs)),
      energy: energy(left) + energy(right),
      rightward: energy(right.slice(onset, onset + 32)) / energy(left.slice(onset, onset + 32)),
      // The higher a sound is, the more it changes from one sample to the next.
      highness: energy(attack.slice(1).map((sample, i) => sample - attack[i])) / energy(attack),
      onset: (1000 * onset) / rate,
    };
  };

  window.measureKnocks = async () => {
    if (started > mostKnocks) throw new Error(`${started} knocks are too many to measure`);
    const buffer = await room.startRendering();
    const second = (channel, i) => buffer.getChannelData(channel).slice(i * rate, (i + 1) * rate);
    return Array.from({ length: started }, (_, i) => measure(second(0, i + 1), second(1, i + 1)));
  };
}

// Gives a frame, and reads its landings back from the sparks that stage.stet draws.
window.landingsInFrame = async milliseconds => {
  await giveFrame(milliseconds);
  const landings = [...document.querySelectorAll(".spark")]
    .map(spark => {
      const [x, , size] = spark.getAttribute("transform").match(/[\d.]+/g).map(Number);
      const age = 1 - spark.getAttribute("opacity");
      const delay = milliseconds - Math.round(260 * age);
      return { x, force: (size / (0.6 + age) - 0.7) / 1.6, delay };
    })
    .filter(landing => landing.delay >= 0);

  const marks = [...document.querySelectorAll("#tape .heel, #tape .toe")].slice(-landings.length);
  return landings.map((landing, i) => ({ ...landing, source: marks[i].ariaLabel }));
};
