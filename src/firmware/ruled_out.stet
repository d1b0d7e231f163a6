// The settings that have been turned down at one speed, so that a second look can't check them
// again.
part of tuning

const checks_per_try = max_corrections + 1

data FailedCheck { settings: Registers, shortfall: Shortfall }

// There's room for a first try and a second look.
data RuledOut {
  checks: [FailedCheck?; 2 * checks_per_try] = [none; 2 * checks_per_try],
  count: Size = 0,
} where count <= 2 * checks_per_try

spec fn RuledOut.has(self, settings: Registers) -> Bool {
  any at in 0..@count { @checks[at] is some(check) and check.settings == settings }
}

fn RuledOut.add(edit self, settings: Registers, shortfall: Shortfall) {
  require @count < 2 * checks_per_try
  claim @has(settings) and @count == old @count + 1
  claim every other: Registers {
    if (old self).has(other) { @has(other) }
  }

  @checks[@count] = FailedCheck { settings, shortfall }
  @count += 1
}

fn RuledOut.shortfall_of(self, settings: Registers) -> Shortfall? {
  claim (result is not none) == @has(settings)

  for at in 0..@count {
    if @checks[at] is some(check) and check.settings == settings { return check.shortfall }
  }

  none
}
