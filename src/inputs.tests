import file_details
import system { FakeDisk }
import ./balances { Accuracy }
import ./bench
import ./links
import ./report

with Fs, Disk, FileInfo, FileControl = FakeDisk.new()

const thresholds = Thresholds { rest_current: 0.0, max_gap: 100.0 }

const protocol = Protocol { ..bench.protocol, max_gap: thresholds.max_gap }

// A cell is told from the others by how many coulombs it took.
fn log_taking(coulombs: Int) -> List<u8> {
  concat(["time_s,current_a,voltage_v\n-{coulombs},1,3\n0,1,4\n0,-1,4\n1,-1,3\n1,0,3\n"])
}

// A link or a copy is of one of the names that were made before it, which may be one too.
type Naming = new_log | symbolic_link(u8) | hard_link(u8) | duplicate(u8)
type Namings = List<(u8, Naming)> where it.size <= 8

test "each of a recipe's logs is one cell, whatever links and copies it has" (namings: Namings) {
  Fs.files["study/a/first.csv"] = log_taking(1)
  folder = io.Folder.open_to_edit("study/a")
  var names: List<Text> = ["first.csv"], written: List<F64> = [1.0]
  for (order, naming) in namings {
    name = "{order.hex(2)}-{names.size}.csv"
    match naming {
      :new_log => {
        Fs.files["study/a/{name}"] = log_taking(written.size + 1)
        written.push(F64(written.size + 1))
      }
      :symbolic_link(to) =>
        file_details.make_symlink_below(folder, name, names[Int(to) % names.size])
      :hard_link(to) => file_details.make_hard_link_in(folder, names[Int(to) % names.size], name)
      :duplicate(of) =>
        Fs.files["study/a/{name}"] = io.read("study/a/{names[Int(of) % names.size]}")
    }

    names.push(name)
  }

  study = read_study("study", thresholds, protocol)
  cells = study.recipes[0].cells
  expect cells.map(cell => cell.conditioning[0].balance.charge_in).sorted_by(put => put) == written
  expect cells.size + study.ignored.size == names.size
}

// Each cell's loss in millicoulombs, and the order by name of each copy and the cell that it's of.
type Losses = List<u16> where 1 <= it.size <= 8
type Copies = List<(u8, u8)> where it.size <= 4

fn standings(excluded: Set<Text> = Set()) -> List<(Int, Text, List<F64>)> {
  study = read_study("study", thresholds, protocol, excluded: excluded)
  recipes.compare(study.recipes, none, Accuracy { gain: 1e-5, offset: 0.0 }).standings
    .map(standing => {
      own = standing.figures
      numbers: List<F64> = [
        own.efficiency,
        own.scatter,
        own.tester_limit,
        own.capacity,
        own.fade,
        own.fade_scatter,
      ]
      (standing.rank, copy own.name, numbers)
    })
}

test "adding copies of logs changes no figure and no rank, to the last bit" (
  losses: Losses,
  copies: Copies,
) {
  for at, loss in losses {
    runs = List.filled(3, bench.run(90.0, 90.0 - F64(loss) / 1e3))
    Fs.files["study/{at / 5}/8{at}.csv"] = bench.log_of(runs, thresholds.max_gap).into_bytes()
  }

  excluded = each(Set<Text>(), Set.of<Text>(["0/80.csv"]))
  before = standings(excluded)
  for (order, of) in copies {
    at = Int(of) % losses.size
    Fs.files["study/{at / 5}/{order.hex(2)}-copy.csv"] = io.read("study/{at / 5}/8{at}.csv")
  }

  expect standings(excluded) == before
}

test "wherever the disk fails, a study is read whole or the failure is reported" {
  for at, name in ["a/1", "a/2", "b/1", "b/2"] { Fs.files["study/{name}.csv"] = log_taking(at + 1) }
  Fs.files["study/a/copy.csv"] = log_taking(1)
  simulate(() => {
    study = read_study("study", thresholds, protocol) catch io.Error(_) { return }
    expect study.recipes.map(recipe => recipe.cells.size) == [2, 2]
  })
}

test "a name that no file can have isn't a link, and can't be opened" {
  Fs.files["study/a/1.csv"] = log_taking(1)
  name = "\0"
  expect not links.leads_out("study", "study", name)
  expect io.stat("study/{name}") fails io.Error { reason: :invalid, .. }
}

// With this, logs may end in .txt too.
fn txt_format() -> List<Format> {
  columns = "time = t\ntime_unit = s\ncurrent = i\ncurrent_unit = A\nvoltage = u\nvoltage_unit = V"
  formats.parse("[bench]\n{columns}\nextension = txt\n")
}

// There are few names and few contents, so that logs often share them.
type Few = Int where 1 <= it <= 3
data Drawn { stem: Few, ending: Few, coulombs: Few, naming: Naming }
type DrawnLogs = List<Drawn> where 1 <= it.size <= 6

data Made { file_name: Text, stem: Int, is_txt: Bool, coulombs: Int }

// Makes the logs in study/a, and returns them in order of name.
fn make_logs(drawn: [Drawn]) -> List<Made> {
  folder = io.Folder.open_or_create("study/a")
  var made = List<Made>()
  for log in drawn {
    ending = ["csv", "CSV", "txt"][log.ending - 1]
    file_name = "{log.stem}.{ending}"
    if made.any(earlier => earlier.file_name == file_name) { continue }
    var coulombs: Int = log.coulombs
    match log.naming {
      :symbolic_link(to) | :hard_link(to) if made.size > 0 => {
        target = made[Int(to) % made.size]
        coulombs = target.coulombs
        if log.naming is :hard_link(_) {
          file_details.make_hard_link_in(folder, target.file_name, file_name)
        } else {
          file_details.make_symlink_below(folder, file_name, target.file_name)
        }
      }
      else => Fs.files["study/a/{file_name}"] = log_taking(coulombs)
    }

    made.push(Made { file_name, stem: log.stem, is_txt: ending == "txt", coulombs })
  }

  made.sorted_by(log => log.file_name[..])
}

// The refusal for the first two logs that have one name, but differ in extension and in bytes.
fn first_clash(made: [Made]) -> Refusal? {
  for at, later in made {
    for log in made[..at] {
      if log.stem == later.stem and log.is_txt != later.is_txt and log.coulombs != later.coulombs {
        return :may_be_same_cell("a/{later.file_name}", "a/{log.file_name}")
      }
    }
  }

  none
}

test "two logs may be one cell whatever else their recipe holds" (drawn: DrawnLogs) {
  made = make_logs(drawn)
  var refusal: Refusal? = none
  _ = read_study("study", thresholds, protocol, txt_format()) catch Refusal(reason) {
    refusal = reason
  }

  expect refusal == first_clash(made)
}

test "a log is checked against each earlier one of its name, and not just the first" {
  for (name, coulombs) in [("1.CSV", 1), ("1.csv", 2), ("1.txt", 1)] {
    Fs.files["study/a/{name}"] = log_taking(coulombs)
  }

  expect read_study("study", thresholds, protocol, txt_format()) fails :may_be_same_cell(
    "a/1.txt",
    "a/1.csv",
  )
}

test "each excluded log is listed once, and no cell has its bytes" (drawn: DrawnLogs, picks: u8) {
  var kept = List<Made>(), dropped = List<Made>()
  for at, log in make_logs(drawn) {
    if ((Int(picks) >> at) & 1) == 1 { dropped.push(log) } else { kept.push(log) }
  }

  names = dropped.map(log => "a/{log.file_name}")
  excluded = Set.of(names.reversed())
  study = read_study("study", thresholds, protocol, txt_format(), excluded) catch Refusal(reason) {
    expect first_clash(kept) == reason
    return
  }

  expect first_clash(kept) is none
  expect study.ignored.filter(file => file is :excluded(_))
    == names.map(name => Ignored.excluded(name))

  sound = kept.filter(log => not dropped.any(bad => bad.coulombs == log.coulombs))
  cells = study.recipes[0].cells
  expect cells.map(cell => cell.conditioning[0].balance.charge_in)
    == Set.of(sound.map(log => log.coulombs)).map(coulombs => F64(coulombs))
  expect cells.size + study.ignored.size == kept.size + dropped.size
}

// Each cycle's loss in millicoulombs. One in eight is cut short.
type History = List<u8> where it.size <= 4
type Histories = List<History> where 2 <= it.size <= 9

// The report, but for its list of the files that aren't cells.
fn report_on_cells(excluded: Set<Text> = Set()) -> Text {
  study = read_study("study", thresholds, protocol, excluded: excluded)
  comparison = recipes.compare(study.recipes, none, Accuracy { gain: 1e-5, offset: 0.0 })
  report.text(study.recipes, comparison, [], protocol, has_formats: false)
}

test "excluding logs compares the rest just as moving them out does" (
  histories: Histories,
  picks: (u8, u8),
) {
  names = List.filled_by(histories.size, at => "{at / 3}/{at}.csv")
  for at, history in histories {
    runs = List.filled(2, bench.run(90.0, 89.9)) + history.map(loss => {
      if loss % 8 == 7 {
        bench.cut_short(50.0, 50.0)
      } else {
        bench.run(90.0, 90.0 - F64(loss) / 1e3)
      }
    })

    // Blank lines keep the logs of cells that are alike from being copies.
    Fs.files["study/{names[at]}"] =
      concat([bench.log_of(runs, thresholds.max_gap), "\n".repeat(at)])
  }

  excluded = Set.of([picks.0, picks.1].map(pick => copy names[Int(pick) % names.size]))
  (figures, text) = (standings(excluded), report_on_cells(excluded))
  folder = io.Folder.open_to_edit("study")
  for name in excluded { folder.remove(name) }
  if excluded.size == names.size {
    expect figures.is_empty()
  } else {
    expect figures == standings()
    expect text == report_on_cells()
  }
}

test "wherever the disk fails, an excluded log is listed and its copy isn't a cell" {
  for at, name in ["a/1", "a/2", "a/3", "b/1"] { Fs.files["study/{name}.csv"] = log_taking(at + 1) }
  Fs.files["study/a/0.csv"] = log_taking(3)
  excluded = Set.of<Text>(["a/3.csv"])
  simulate(() => {
    study = read_study("study", thresholds, protocol, [], excluded) catch io.Error(_) { return }
    expect study.recipes.map(recipe => recipe.cells.size) == [2, 1]
    expect study.ignored == [:repeated("a/0.csv", :same_contents("a/3.csv")), :excluded("a/3.csv")]
  })
}
