import ./samples { Sample, Samples }

const perfect = Accuracy { gain: 0.0, offset: 0.0 }

// The balance of a whole log, whose rows are a time and a current.
fn balance_of(rows: [(F64, F64)]) -> Balance {
  logged = Samples.of(rows.map(((time, current)) => Sample { time, current, voltage: 4.0 }))
  all = steps.split(logged, steps.Thresholds { rest_current: 0.125, max_gap: 1e6 }).steps
  of_cycle(all, Cycle { number: 1, from: 0, to: all.size, status: :normal })
}

test "a log with both sides of each switch has no error of its own" {
  balance = balance_of([(0.0, 2.0), (50.0, 2.0), (50.0, -1.0), (149.0, -1.0), (149.0, 0.0)])
  expect balance == Balance {
    charge_in: 100.0,
    charge_out: 99.0,
    energy_in: 400.0,
    energy_out: 396.0,
    active_seconds: 149.0,
  }

  expect balance.loss() == 1.0 and balance.efficiency() == 0.99
  expect balance.efficiency_limit(perfect) == 0.0
  expect balance.efficiency_limit(Accuracy { gain: 0.001, offset: 0.0 }).is_near(0.00199, 1e-12)
  expect balance.efficiency_limit(Accuracy { gain: 0.0, offset: 0.01 }).is_near(0.0149, 1e-12)
}

test "current during a rest counts as an error, and isn't in the totals" {
  balance = balance_of([(0.0, 1.0), (8.0, 1.0), (8.0, -0.125), (24.0, -0.125)])
  expect (balance.charge_in, balance.charge_out, balance.error_for_efficiency) == (8.0, 0.0, 2.0)
}

test "a change of current adds nothing in a rest, at a switch or across a gap" {
  expect balance_of([(0.0, 1.0), (8.0, 1.0), (8.0, -0.125), (24.0, 0.125)]).error_for_efficiency
    == 0.0
  expect balance_of([(0.0, 0.125), (2.0, 1.0), (8.0, 1.0)]).error_for_efficiency == 2.0
  expect balance_of([(0.0, 1.0), (8.0, 1.0), (2e6, 0.5), (3e6, 0.5)]).error_for_efficiency == 0.0
}

test "a discharge is unsure by the larger of its two ends, and by its changes of rate" {
  (last_wait, expected) = each((2.0, 4.0 + 3.0), (10.0, 5.0 + 3.0))
  charge = [(0.0, 0.0), (20.0, 2.0), (30.0, 1.0), (50.0, 0.125), (90.0, 0.125)]
  discharge = [(94.0, -1.0), (100.0, -1.0), (112.0, -0.5), (112.0 + last_wait, 0.125)]
  expect balance_of(charge[..] + discharge).error_for_fade == expected
}

test "a change of rate adds an error just when it's over a quarter as it's written" (
  drawn_ma: u16,
) {
  (quarter_na, excess_na, sign) = (1_000_000 * (50 + Int(drawn_ma)), each(0, 1), each(1.0, -1.0))
  var before = sign * F64(4 * quarter_na) / 1e9
  var after = sign * F64(3 * quarter_na - excess_na) / 1e9
  if each(false, true) { swap(edit before, edit after) }
  expect balance_of([(0.0, before), (8.0, after)]).error_for_efficiency
    == 4.0 * (after - before).abs() * F64(excess_na)
}

type Seconds = Int where 1000 <= it <= 1100
type Period = Int where 1 <= it <= 30
type Error = Int where -1 <= it <= 1

test "the true efficiency is within the limit, when the tester is within its accuracy" (
  durations: (Seconds, Seconds, Seconds, Seconds),
  period: Period,
  errors: (Error, Error, Error),
) {
  (soak, charge, pause, discharge) = durations
  charging = 1.0 * (1.0 + 1e-3 * F64(errors.0)) + 1e-3 * F64(errors.2)
  discharging = -2.0 * (1.0 + 1e-3 * F64(errors.1)) + 1e-3 * F64(errors.2)
  switches = [soak, soak + charge, soak + charge + pause, soak + charge + pause + discharge / 2]
  rows = List.filled_by(4000 / period, index => {
    time = index * period
    (F64(time), [0.0, charging, 0.0, discharging, 0.0][switches.count(moment => moment < time)])
  })

  balance = balance_of(rows)
  truth = 2.0 * F64(discharge / 2) / F64(charge)
  limit = balance.efficiency_limit(Accuracy { gain: 1e-3, offset: 1e-3 })
  expect (balance.efficiency() - truth).abs() <= limit
}

// Any two of these differ by over a quarter of the larger.
table Rate | amperes: F64 {
  trickle  | 0.05
  slow     | 0.3
  brisk    | 0.74
  fast     | 1.0
}

// The tester switches to this rate at some moment within a wait, and then holds it for 1,000 s.
type Tenths = Int where 0 <= it <= 10
data Stage { rate: Rate, wait: Period, tenths_before_switch: Tenths }
type Stages = List<Stage> where it.size <= 12

// Logs a step that starts at 1 A, and returns the coulombs that it really moved.
fn log_stages(edit rows: List<(F64, F64)>, sign: F64, stages: Stages) -> F64 {
  var time = rows.last()?.0 else 0.0, amperes = 1.0, moved = 1000.0
  rows.extend([(time, sign), (time + 1000.0, sign)])
  time += 1000.0
  for stage in stages {
    (wait, next) = (F64(stage.wait), stage.rate.amperes)
    early = wait * F64(stage.tenths_before_switch) / 10.0
    moved += amperes * early + next * (wait - early + 1000.0)
    rows.extend([(time + wait, sign * next), (time + wait + 1000.0, sign * next)])
    (time, amperes) = (time + wait + 1000.0, next)
  }

  moved
}

test "the true efficiency is within the limit, whenever between two samples the rate changed" (
  charge: Stages,
  discharge: Stages,
) {
  var rows = List<(F64, F64)>()
  put = log_stages(edit rows, 1.0, charge)
  got = log_stages(edit rows, -1.0, discharge)
  balance = balance_of(rows)

  // The limit is to first order, in that it divides by the charge as it was measured.
  limit = balance.efficiency_limit(perfect) * balance.charge_in / put
  expect (balance.efficiency() - got / put).abs() <= limit + 1e-12
}
