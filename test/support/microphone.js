// Listens at the output of the page's real AudioContext.
window.AudioContext = class extends AudioContext {
  constructor(options) {
    super(options);
    this.output = new GainNode(this);
    this.output.connect(super.destination);
    this.listenAfresh();
    window.room = this;
  }

  get destination() { return this.output; }

  // What's heard goes round and round a loop, so a slow machine can't miss a short knock.
  listenAfresh() {
    const loop = new DelayNode(this, { delayTime: 0.25 });
    this.analyser = new AnalyserNode(this, { fftSize: 32768 });
    this.output.connect(loop).connect(loop).connect(this.analyser);
  }

  peak() {
    const wave = new Float32Array(this.analyser.fftSize);
    this.analyser.getFloatTimeDomainData(wave);
    return wave.reduce((most, sample) => Math.max(most, Math.abs(sample)), 0);
  }

  async fallAsleep() {
    const quiet = this.currentTime + 1;
    while (this.currentTime < quiet) await new Promise(resolve => setTimeout(resolve, 50));
    await this.suspend();
    this.listenAfresh();
  }
};

window.becomesAudible = async () => {
  for (let tries = 0; tries < 200; tries++) {
    if (window.room?.peak() > 0.02) return true;
    await new Promise(resolve => setTimeout(resolve, 50));
  }
  return false;
};
