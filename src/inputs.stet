// Reads the formats file, the log or the study that the user named.
import io
import ./cells { Cell }
import ./cycles { Protocol }
import ./exclusions
import ./folders
import ./formats { Format }
import ./logs
import ./recipes { Recipe }
import ./refusals { Refusal }
import ./rosters { Entry, Ignored, Roster }
import ./rows
import ./steps { Thresholds, Timeline }

// Enough that the cores seldom wait for each other at the end of a log.
const max_open_logs = 64

// A mistake is reported under `name`.
pub fn read_formats(path: Path, name: Str) -> List<Format> {
  formats.parse(io.read(path)) catch formats.Mistake(mistake) {
    fail Refusal.bad_formats(name, mistake)
  }
}

// A damaged log is reported under `name`.
pub fn read_log(path: Path, name: Str, thresholds: Thresholds, described: [Format]) -> Timeline {
  logs.read(path, thresholds, described: described) catch rows.Damage(damage) {
    fail Refusal.damaged(name, damage)
  }
}

// What's ignored is listed, so that a misplaced log can't drop out of a ranking unnoticed.
pub data Study { recipes: List<Recipe> = [], ignored: List<Ignored> = [] }

// Reads every FOLDER/RECIPE/CELL.csv, and those with a format's extension, but for the logs that
// are excluded. Their names are checked first. If several other things are wrong, it reports the
// first by name.
pub fn read_study(
  folder: Path,
  thresholds: Thresholds,
  protocol: Protocol,
  described: [Format] = [],
  excluded: Set<Text> = Set(),
) -> Study {
  // No excluded log is read as a cell.
  claim before read_recipes(chosen, _, _, _) {
    every entry in chosen.entries { not excluded.has(entry.name) }
  }

  // Every excluded log is listed as that, and nothing else is.
  claim if succeeds {
    every name in excluded { result.ignored.has(:excluded(name)) }
  }

  claim if succeeds {
    every file in result.ignored {
      if file is :excluded(name) { excluded.has(name) }
    }
  }

  listed = folders.list(folder, described)
  exclusions.check_names(listed.members, excluded)
  roster = Roster.of(listed, excluded)

  // The roster's logs come before its obstacle by name, so damage in one of them is reported first.
  recipes = read_recipes(roster, thresholds, protocol, described)
  match roster.obstacle {
    some(:refused(refusal)) => fail refusal
    some(:unreadable(error)) => fail error
    none if roster.entries.is_empty() and excluded.is_empty() => fail Refusal.no_logs
    none => Study { recipes, ignored: take roster.ignored }
  }
}

fn read_recipes(
  roster: Roster,
  thresholds: Thresholds,
  protocol: Protocol,
  described: [Format],
) -> List<Recipe> {
  var recipes = roster.recipes.map(name => Recipe { name, cells: [] }), done: Size = 0
  while done < roster.entries.size {
    for cell in take read_some(roster.entries[done..], thresholds, protocol, described) {
      recipes[roster.entries[done].recipe].cells.push(cell)
      done += 1
    }
  }

  recipes
}

// Reads the first log, together with as many of the next as it can open. One that won't open comes
// first in the next call, which reports why, or succeeds if too many files were open.
fn read_some(
  entries: [Entry],
  thresholds: Thresholds,
  protocol: Protocol,
  described: [Format],
) -> List<Cell> {
  require entries.size > 0

  var opened = List<logs.Log>()
  opened.push(logs.open(entries[0].path, described) catch rows.Damage(damage) {
    fail Refusal.damaged(entries[0].name, damage)
  })

  for entry in entries[1..].first_items(max_open_logs - 1) {
    opened.push(logs.open(entry.path, described) catch _ { break })
  }

  logs.read_all(opened, thresholds, logs.Sizes {}, (at, edit timeline) => {
    Cell.of(entries[at].name, timeline.steps, protocol)
  }) catch logs.DamagedLog(bad) {
    fail Refusal.damaged(entries[bad.log].name, bad.damage)
  }
}
