import ./bench { cut_short, run }

const accuracy = Accuracy { gain: 0.0, offset: 0.001 }

test "a summary covers the normal cycles, and keeps conditioning apart" {
  cell = bench.cell("a", [
    run(200.0, 150.0),
    run(101.0, 100.0),
    cut_short(10.0, 70.0),
    run(99.0, 96.0),
    run(50.0, 1.0),
  ])
  expect cell.interrupted.map(cycle => cycle.number) == [3]
  expect cell.summary([2, 4], accuracy) == Summary {
    cycles: [2, 4],
    efficiency: 0.98,
    efficiency_limit: 0.001 * 396.0 / 200.0,
    capacity: 98.0,
    fade: 0.02,
    first_efficiency: 0.75,
    conditioning_loss: 50.0,
  }
}

test "fade is a share of the first cycle that counts" {
  cell = bench.cell("a", [run(9.0, 8.0), run(90.0, 80.0), run(70.0, 50.0), run(55.0, 49.0)])
  summary = cell.summary([3, 4], accuracy)
  expect (summary.efficiency, summary.capacity, summary.fade) == (0.792, 49.5, 0.02)
}

test "a later cycle doesn't stand in for an interrupted first one" {
  cell = bench.cell("a", [cut_short(9.0, 5.0), run(9.0, 8.0), run(8.0, 8.0), run(8.0, 8.0)])
  expect cell.summary([3, 4], accuracy).first_efficiency is none
}

test "a cell needs two normal cycles, and has to last as long as the comparison" {
  cell = bench.cell("a", List.filled(4, run(9.0, 8.0)))
  expect cell.exclusion(3) is none and cell.exclusion(none) is none
  expect cell.exclusion(2) == :too_few_cycles
  expect cell.exclusion(5) == :stopped_early(4)
  expect bench.cell("b", []).exclusion(3) == :too_few_cycles
}

test "conditioning and interrupted cycles can't move what's ranked" (
  first: (u8, u8),
  broken: (u8, u8),
) {
  formed = run(F64(first.0) + 1.0, F64(first.1) + 1.0)
  spoiled = cut_short(F64(broken.0), F64(broken.1))
  summary =
    bench.cell("a", [formed, run(101.0, 100.0), spoiled, run(99.0, 96.0)]).summary([2, 4], accuracy)
  expect (summary.efficiency, summary.capacity, summary.fade) == (0.98, 98.0, 0.02)
  expect summary.efficiency_limit == 0.001 * 396.0 / 200.0
}

test "a cell covers just the windows that it lasts through, with two normal cycles" (
  broken: List<Bool>,
  through: u8,
) {
  cell = bench.cell("a", broken.map(is_cut_short => bench.Run { put: 2.0, got: 1.0, is_cut_short }))
  last = Int(through) % (broken.size + 2)
  numbers = cell.normal.map(kept => kept.cycle.number)
  expect cell.covers(last)
    == (numbers.count(number => number <= last) >= 2 and numbers.any(number => number >= last))
}
