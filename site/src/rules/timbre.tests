import ./contact { Contact, Tap }

fn wave_of(blow: Blow) -> List<F64> { samples(blow).map(sample => F64(sample)) }

fn landing(side: Side, part: Part, x: F64, force: F64) -> List<F64> {
  wave_of(Blow { source: :foot(Contact { side, part }), x, force })
}

fn energy(wave: [F64]) -> F64 { wave.sum(sample => sample * sample) }

// The higher a sound is, the more it changes from one sample to the next.
fn highness(wave: [F64]) -> F64 {
  energy(List.filled_by(wave.size - 1, i => wave[i + 1] - wave[i])) / energy(wave)
}

test "a harder landing is louder and brighter" {
  part = each(Part.heel, Part.toe)
  soft = landing(:left, part, 650.0, 0.2)
  hard = landing(:left, part, 650.0, 0.8)
  expect energy(hard) > 4.0 * energy(soft)
  expect highness(hard) > 1.2 * highness(soft)
}

test "a landing nearer the tip is deeper" {
  part = each(Part.heel, Part.toe)
  expect highness(landing(:left, part, 550.0, 0.4))
    > 1.3 * highness(landing(:left, part, 750.0, 0.4))
}

test "a toe is higher than a heel, and the right clog than the left" {
  left_heel = highness(landing(:left, :heel, 650.0, 0.4))
  expect highness(landing(:left, :toe, 650.0, 0.4)) > 2.0 * left_heel
  expect highness(landing(:right, :heel, 650.0, 0.4)) > left_heel
}

test "no knock clips, or starts or ends with a click" {
  wave = each(
    landing(Side.all[each(0..2)], Part.all[each(0..2)], each(150.0, 450.0, 650.0, 910.0), 1.0),
    wave_of(Blow { source: :hand(:thump), x: Tap.thump.x, force: 1.0 }),
  )
  expect wave.all(sample => sample.abs() <= 1.0) and wave.any(sample => sample.abs() > 0.15)
  expect wave[0] == 0.0 and wave[wave.size - 1].abs() < 0.001
}
