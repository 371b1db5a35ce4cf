// Links and copies in a study.
import file_details
import io
import system
import server/scenarios { run_command, write_file }
import ./fixtures { bench_study, cell_losing, discharge_seconds, one_cycle, rank_bench, steady_log }
import ./harness { expect_ranking, in_study, refused, with_files }

test "a link to a recipe's only log isn't a second cell" with scenarios {
  with_files(bench_study(), () => {
    write_file("study/lone/1.csv", cell_losing(0.25))
    file_details.make_symlink("1.csv", "study/lone/latest.csv")
    ranked = run_command("{rank_bench} --offset-error 0 --gain-error 0").stdout
    expect ranked.contains("\n1     additive ")
    expect ranked.contains("lone: has fewer than 2 cells that can be compared\n")
    expect ranked.contains("lone/latest.csv: is the same file as lone/1.csv\n")
  })
}

test "a copy of a log isn't a replicate, unless it's in another recipe" with scenarios {
  study = [
    steady_log("a/1.csv", discharge_seconds[..4]),
    steady_log("a/2.csv", discharge_seconds[..4], extra: 0.1),
    steady_log("a/3.csv", discharge_seconds[..4]),
    steady_log("b/1.csv", discharge_seconds[..4]),
    steady_log("b/2.csv", discharge_seconds[..4], extra: 0.1),
    steady_log("c/1.csv", discharge_seconds[..4], extra: 5.0),
    steady_log("c/old.csv", discharge_seconds[..4], extra: 5.0),
  ]

  expected = """
    Normal cycles, up to cycle 4, the last complete one of a/1.csv
    rank  recipe  cells  cycles  efficiency %  loss ppm  ± ppm  scatter  tester
    1=    a           2       6       98.8050   11950.0  655.2    635.3    19.9
    1=    b           2       6       98.8050   11950.0  655.2    635.3    19.9

    Tied at rank 1: a, b

    Capacity in those cycles
    recipe  mean mAh  fade %/cycle  ± %/cycle
    a       98.80500       -0.7142     0.0005
    b       98.80500       -0.7142     0.0005

    Conditioning cycles, which aren't ranked
    recipe  first efficiency %  lost mAh
    a                    90.00  10.00000
    b                    90.00  10.00000

    Left out
    c: has fewer than 2 cells that can be compared
    a/3.csv: has the same contents as a/1.csv
    c/old.csv: has the same contents as c/1.csv

    """
  expect_ranking(study, "--conditioning 1", expected)
}

test "links and copies are listed together by name, and a link to a copy is still a link"
    with scenarios {
  expected = """
    base/3.txt: isn't a .csv file in a recipe's folder
    base/4.csv: is the same file as base/1.csv
    base/5.csv: has the same contents as base/1.csv
    base/6.csv: is the same file as base/5.csv
    stray.csv: isn't a .csv file in a recipe's folder

    """
  with_files(bench_study(), () => {
    file_details.make_symlink("1.csv", "study/base/4.csv")
    write_file("study/base/5.csv", cell_losing(1.0))
    file_details.make_symlink("5.csv", "study/base/6.csv")
    expect run_command("{rank_bench} --offset-error 0 --gain-error 0").stdout.ends_with(expected)
  })
}

test "a link that leaves its folder is refused, even after sound logs" with scenarios {
  with_files(bench_study(), () => {
    write_file("elsewhere.csv", cell_losing(1.0))
    file_details.make_symlink("../../elsewhere.csv", "study/base/9.csv")
    ranked = run_command("{rank_bench} --offset-error 0 --gain-error 0")
    expect ranked == refused(2, "base/9.csv: is a link that leads out of its folder")

    // If several things are wrong, it's still the first by name that's reported.
    write_file("study/base/2.csv", "time_s,current_a,voltage_v\n0,x,3\n")
    expect run_command("{rank_bench} --offset-error 0 --gain-error 0")
      == refused(1, "base/2.csv: line 2: current_a isn't a number")
  })
}

table Start | text: Str {
  beside    | "."
  root      | ""
  study     | "/here/study"
  recipe    | "/here/study/a"
  backup    | "/here/backup/study/a"
}

table Part    | text: Str {
  up          | ".."
  recipe      | "a"
  subfolder   | "old"
  log         | "1.csv"
  missing     | "gone"
  hidden_link | ".link"
}

type Parts = List<Part> where 1 <= it.size <= 3
data Target { start: Start, parts: Parts }

fn Target.path(self) -> Path {
  system.any_path("{@start.text}/{@parts.map(part => part.text).join("/")}")
}

test "just the links that can't be followed are said to lead out" (
  target: Target,
  hidden_target: Target,
) with scenarios {
  study = [in_study("a/1.csv", one_cycle), in_study("a/old/1.csv", one_cycle)]
  (recipe, link) = ("a", "z.csv")
  is_in_recipe = each(true, false)
  folder: Path = if is_in_recipe { "study/{recipe}" } else { "study" }
  with_files(study, () => {
    file_details.make_symlink(hidden_target.path(), "study/a/.link")
    file_details.make_symlink(target.path(), "{folder}/{link}")
    var is_denied = false
    _ = io.stat("{folder}/{link}") catch e { is_denied = e.reason == :denied }

    ranked = run_command("{rank_bench} --offset-error 0 --gain-error 0")
    if is_denied {
      name = if is_in_recipe { "a/z.csv" } else { "z.csv" }
      expect ranked == refused(2, "{name}: is a link that leads out of its folder")
    } else {
      expect not ranked.stderr.contains("link")
    }
  })
}
