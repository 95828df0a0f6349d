import ./caller { Caller }
import ./steps { Move, pattern }

// The call for a step that's danced all at once.
fn danced(step: Step, time: Int) -> Call {
  var caller = Caller(), call: Call? = none
  for move in pattern(step) {
    call = caller.hear(match move {
      :lead(motion) => Move { side: :left, motion, time }
      :other(motion) => Move { side: :right, motion, time }
    })
  }

  call else panic("that wasn't a step")
}

fn after(steps: [(Step, Int)]) -> Captions {
  var captions = Captions()
  for (step, time) in steps { captions.hear(danced(step, time)) }
  captions
}

fn titles(captions: Captions, now: Int) -> List<Text> {
  captions.runs_at(now).map(run => run.title())
}

test "repeats gather into a run, and each run goes two seconds after its last step" {
  captions = after([
    (:toe_shuffle, 0),
    (:toe_shuffle, 400),
    (:toe_shuffle, 800),
    (:heel_kick, 1200),
    (:toe_shuffle, 1600),
  ])
  expect titles(captions, 1700) == ["Toe shuffle", "Heel kick", "Toe shuffle ×3"]
  expect captions.runs_at(1700)[0].title(mark: "!") == "Toe shuffle!"
  expect titles(captions, 3000) == ["Toe shuffle", "Heel kick"]
  expect titles(captions, 3700).is_empty()
}

test "a repeat carries on its run for just two seconds, and the run keeps its key" {
  carried = after([(:mule_kick, 0), (:cramp_roll, 100), (:cramp_roll, 2100)])
  expect carried.runs_at(2100) == [Run { first: 1, count: 2, latest: danced(:cramp_roll, 2100) }]
  expect carried.runs_at(2100)[0].title(mark: "!") == "Cramp roll ×2"
  expect titles(after([(:cramp_roll, 100), (:cramp_roll, 2101)]), 2101) == ["Cramp roll"]
}

test "only the two runs before the latest stay, even when all end in one millisecond" {
  captions = after([(:mule_kick, 5), (:cramp_roll, 5), (:heel_kick, 5), (:slap_kick, 5)])
  expect titles(captions, 5) == ["Slap kick", "Heel kick", "Cramp roll"]
}

test "a discovery stays for two full seconds, whatever follows it" {
  var captions = after([(:cramp_roll, 0)])
  captions.discover(:cramp_roll, 0)
  for i, step in [Step.toe_shuffle, :heel_kick, :mule_kick, :rocking_roll] {
    captions.hear(danced(step, 400 * (i + 1)))
  }

  expect captions.new_steps_at(1700) == [:cramp_roll]
  expect titles(captions, 1700) == ["Rocking roll", "Mule kick", "Heel kick"]

  captions.discover(:slap_kick, 1800)
  expect captions.new_steps_at(1999) == [:cramp_roll, :slap_kick]
  expect captions.new_steps_at(2000) == [:slap_kick] and captions.new_steps_at(3800).is_empty()

  captions.discover(:cramp_roll, 3000)
  expect captions.new_steps_at(3000) == [:slap_kick, :cramp_roll]
}
