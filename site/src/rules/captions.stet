// What the stage says of his latest steps, with each step's repeats gathered into a run.
import ./caller { Call }
import ./steps { Step }

// A run stays this many milliseconds after its last step, and the same step can carry it on.
const run_lifetime = 2000

// The latest run, and the two before it.
const most_runs = 3

// A first discovery is shown for this many milliseconds, whatever follows it.
const discovery_lifetime = 2000

// One step, danced `count` times over. `first` says how many steps came before the run.
pub data Run { key first: Int, count: Int, latest: Call }

pub fn Run.time_left(self, now: Int) -> Int { @latest.end() + run_lifetime - now }

// `mark` follows the name of a step that hasn't been repeated.
pub fn Run.title(self, mark: Str = "") -> Text {
  name = @latest.step.title
  if @count == 1 { "{name}{mark}" } else { "{name} ×{@count.with_commas()}" }
}

data Discovery { step: Step, shown_at: Int }

// `runs` is newest first, and `discoveries` oldest first.
pub type Captions {
  runs: List<Run> = [],
  discoveries: List<Discovery> = [],

  // Every call so far, which only proofs keep.
  calls: ProofOnly<List<Call>> = proof_only([]),
}
  claim every run in @runs { is_whole_run(@calls, run) }

  // The runs go back from the very latest step, and skip none.
  claim if @runs.is_empty() { @calls.is_empty() } else { end_of(@runs[0]) == @calls.size }
  claim every i in 1..@runs.size { end_of(@runs[i]) == @runs[i - 1].first }
  claim @runs.size <= 3
  claim if 0 < @runs.size < 3 { @runs[@runs.size - 1].first == 0 }

spec fn end_of(run: Run) -> Int { run.first + run.count }

spec fn repeats(earlier: Call, later: Call) -> Bool {
  later.step == earlier.step and later.end() - earlier.end() <= 2000
}

// He danced that very step that many times running, and the step before wasn't one more of them.
spec fn is_whole_run(calls: [Call], run: Run) -> Bool {
  0 <= run.first < end_of(run) <= calls.size
    and calls[end_of(run) - 1] == run.latest
    and (every i in run.first..end_of(run) { calls[i].step == run.latest.step })
    and (every i in run.first + 1..end_of(run) { repeats(calls[i - 1], calls[i]) })
    and (run.first == 0 or not repeats(calls[run.first - 1], calls[run.first]))
}

pub fn Captions.new() -> Captions { Captions {} }

pub fn Captions.hear(edit self, call: Call) {
  claim @calls == old @calls + [call] and @discoveries == old @discoveries

  if @runs.first() is some(run)
      and run.latest.step == call.step
      and run.time_left(call.end()) >= 0 {
    @runs[0] = Run { first: run.first, count: run.count + 1, latest: call }
  } else {
    first = if @runs.first() is some(run) { run.first + run.count } else { 0 }
    @runs.insert(0, Run { first, count: 1, latest: call })
    @runs.truncate(most_runs)
  }

  @calls = proof_only(@calls + [call])
}

pub fn Captions.runs_at(self, now: Int) -> List<Run> {
  claim result == @runs.filter(run => now - run.latest.end() <= 2000)

  @runs.filter(run => run.time_left(now) >= 0)
}

// `now` is when it's first drawn, which is up to a frame after the step ended.
pub fn Captions.discover(edit self, step: Step, now: Int) {
  claim @discoveries
    == (old @discoveries).filter(found => found.step != step) + [Discovery { step, shown_at: now }]
  claim identical(self, Captions { ..old self, discoveries: @discoveries })

  // A step is discovered again once the book has been cleared.
  @discoveries.retain(found => found.step != step)
  @discoveries.push(Discovery { step, shown_at: now })
}

pub fn Captions.new_steps_at(self, now: Int) -> List<Step> {
  claim every step: Step {
    result.has(step)
      == any found in @discoveries { found.step == step and now < found.shown_at + 2000 }
  }

  @discoveries.filter(found => now - found.shown_at < discovery_lifetime).map(found => found.step)
}
