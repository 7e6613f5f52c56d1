test "a quick pass leaves a part under suspicion of wear, and a soak clears it" {
  var evidence = Evidence()
  expect evidence.possible(1) == [:dead, :worn, :sound]
  evidence.record(:quick, [1], passed: true)
  expect evidence.possible(1) == [:worn, :sound]
  evidence.record(:soak, [1], passed: true)
  evidence.record(:quick, [1], passed: true)
  expect evidence.possible(1) == [:sound]
}

test "a failure is pinned on a part once all of the others are cleared" {
  var evidence = Evidence()
  evidence.record(:quick, [1, 2, 3], passed: false)
  evidence.record(:quick, [1], passed: true)
  expect evidence.possible(3) == [:dead, :worn, :sound]
  evidence.record(:quick, [2], passed: true)
  expect evidence.possible(3) == [:dead]
}

test "a failure that a known fault explains isn't held against other parts" {
  var evidence = Evidence()
  evidence.record(:quick, [1, 2], passed: false)
  evidence.record(:soak, [1, 3], passed: false)
  evidence.record(:soak, [1], passed: false)

  // Part 1 might only be worn, which wouldn't explain the quick test.
  expect evidence.telling_clues().map(clue => clue.parts) == [[1, 2], [1]]
  evidence.record(:quick, [1], passed: false)
  expect evidence.telling_clues().all(clue => clue.parts == [1])
}

test "a part that has left isn't taken as cleared" {
  var evidence = Evidence()
  evidence.record(:quick, [1, 2], passed: false)
  evidence.forget(1)
  expect evidence.possible(2) == [:dead, :worn, :sound] and evidence.clues.is_empty()
}

test "a soak that a dead part explains is kept, and shown once its other parts are cleared" {
  var evidence = Evidence()
  evidence.record(:quick, [1], passed: false)
  evidence.record(:quick, [1, 2], passed: false)
  evidence.record(:soak, [1, 2], passed: false)
  evidence.record(:soak, [1, 2, 3], passed: false)
  evidence.drop_spent_clues()
  expect evidence.clues.size == 2 and evidence.telling_clues().size == 1
  evidence.record(:soak, [2], passed: true)
  expect evidence.telling_clues()
    == [Clue { load: :quick, parts: [1] }, Clue { load: :soak, parts: [1] }]
  expect evidence.count_unexplained() == 1
}

test "only the latest explained failures are kept" {
  var evidence = Evidence()
  for other in 1..=150 { evidence.record(:soak, [0, other], passed: false) }
  evidence.drop_spent_clues()
  expect evidence.clues.size == 150 and evidence.count_unexplained() == 150
  evidence.record(:quick, [0], passed: false)
  expect evidence.count_unexplained() == 1
  evidence.drop_spent_clues()
  expect evidence.clues.keys()
    == List.filled_by(100, n => Clue { load: :soak, parts: [0, 51 + n] }) + evidence.telling_clues()
}

type Few = Int where 0 <= it < 4
data Trial { is_soak: Bool, parts: List<Few> }

fn Trial.passes(self, conditions: [Condition]) -> Bool {
  not @parts.any(at => conditions[at] is :dead or (@is_soak and conditions[at] is :worn))
}

test "matches trying every condition of every part" (real: [Condition; 4], trials: List<Trial>) {
  var evidence = Evidence(), consistent = List<List<Condition>>()
  for n in 0..81 {
    consistent.push([1, 3, 9, 27].map(unit => Condition.all[n / unit % 3]))
  }

  for trial in trials {
    passed = trial.passes(real)
    evidence.record(
      if trial.is_soak { :soak } else { :quick },
      trial.parts.map(at => Int(at)),
      passed,
    )
    consistent.retain(conditions => trial.passes(conditions) == passed)
    for serial in 0..4 {
      expect evidence.possible(serial)
        == Condition.all.filter(condition => consistent.any(each => each[serial] == condition))
    }
  }
}

type Step = tried(Trial) | forget(Few)

test "dropping spent clues never changes what's shown later" (
  real: [Condition; 4],
  steps: [Step; 24],
) {
  var whole = Evidence(), pruned = Evidence()
  for step in steps {
    match step {
      :tried(trial) => {
        load: Load = if trial.is_soak { :soak } else { :quick }
        parts = Set.of(trial.parts.map(at => Int(at))).keys().sorted()
        whole.record(load, parts, trial.passes(real))
        pruned.record(load, parts, trial.passes(real))
      }
      :forget(serial) => {
        whole.forget(serial)
        pruned.forget(serial)
      }
    }

    pruned.drop_spent_clues()
    expect pruned.telling_clues() == whole.telling_clues()
    expect pruned.count_unexplained() == whole.count_unexplained()
  }
}
