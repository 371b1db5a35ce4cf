// Finds and reads the logs that the user named.
import io
import ./cells { Cell }
import ./cycles { Protocol }
import ./exclusions
import ./folders { StudyFolder }
import ./formats { Format }
import ./links
import ./logs
import ./recipes { Recipe }
import ./refusals { Refusal }
import ./repeats { Repeat, Seen }
import ./rows
import ./steps { Thresholds, Timeline }

// Enough that the cores seldom wait for each other at the end of a log.
const max_open_logs = 64

// A mistake is reported under `name`.
pub fn read_formats(path: Path, name: Str) -> List<Format> {
  formats.parse(io.read(path)) catch formats.Mistake(mistake) {
    fail Refusal.bad_formats(name, mistake)
  }
}

// A damaged log is reported under `name`.
pub fn read_log(path: Path, name: Str, thresholds: Thresholds, described: [Format]) -> Timeline {
  logs.read(path, thresholds, described: described) catch rows.Damage(damage) {
    fail Refusal.damaged(name, damage)
  }
}

pub type Ignored = not_a_log(name: Text) | repeated(name: Text, Repeat) | excluded(name: Text)

// What's ignored is listed, so that a misplaced log can't drop out of a ranking unnoticed.
pub data Study { recipes: List<Recipe> = [], ignored: List<Ignored> = [] }

// A log that was found, and the position of its recipe.
data Entry { path: Path, name: Text, recipe: Size }

// Reads every FOLDER/RECIPE/CELL.csv, and those with a format's extension, but for the logs that
// are excluded. Their names are checked first. If several other things are wrong, it reports the
// first by name.
pub fn read_study(
  folder: Path,
  thresholds: Thresholds,
  protocol: Protocol,
  described: [Format] = [],
  excluded: Set<Text> = Set(),
) -> Study {
  // No excluded log is read as a cell.
  claim before Study.read_cells(_, chosen, _, _, _) {
    every entry in chosen { not excluded.has(entry.name) }
  }

  // Every excluded log is listed as that, and nothing else is.
  claim if succeeds {
    every name in excluded { result.ignored.has(:excluded(name)) }
  }

  claim if succeeds {
    every file in result.ignored {
      if file is :excluded(name) { excluded.has(name) }
    }
  }

  listed = folders.list(folder, described)
  exclusions.check_names(listed.members, excluded)
  var study = Study {}, entries = List<Entry>()
  study.list(listed, excluded, edit entries) catch error {
    study.read_cells(entries, thresholds, protocol, described)
    fail error
  }

  if entries.is_empty() and excluded.is_empty() { fail Refusal.no_logs }

  study.read_cells(entries, thresholds, protocol, described)
  study
}

fn Study.read_cells(
  edit self,
  entries: [Entry],
  thresholds: Thresholds,
  protocol: Protocol,
  described: [Format],
) {
  var done: Size = 0
  while done < entries.size {
    for cell in take read_some(entries[done..], thresholds, protocol, described) {
      @recipes[entries[done].recipe].cells.push(cell)
      done += 1
    }
  }
}

// Adds the recipes in the folder, with no cells yet.
fn Study.list(edit self, folder: StudyFolder, excluded: Set<Text>, edit entries: List<Entry>) {
  proved require entries.is_empty() and @ignored.is_empty()
  claim every entry in entries { not excluded.has(entry.name) }
  claim every file in @ignored {
    if file is :excluded(name) { excluded.has(name) }
  }

  claim every name in excluded {
    if succeeds and folder.members.any(member => member.has_log(name)) {
      @ignored.has(:excluded(name))
    }
  }

  for at, member in folder.members {
    listing = member.listing() else {
      @ignored.push(:not_a_log(member.name))
      continue
    }

    recipe = @recipes.size
    @recipes.push(Recipe { name: member.name, cells: [] })
    var seen = Seen.new()
    for log in exclusions.logs_in(folder, listing.folder, excluded) {
      if links.leads_out(folder.path, member.path, log.file_name) { continue }
      seen.add_excluded("{member.path}/{log.file_name}", log.name)
    }

    for place, file in listing.files {
      invariant every log in excluded {
        if folder.members[..at].any(done => done.has_log(log))
            or listing.files[..place].any(done => done.is_log(log)) {
          @ignored.has(:excluded(log))
        }
      }

      name = file.name
      log_name = file.log_name else {
        @ignored.push(:not_a_log(name))
        continue
      }

      if excluded.has(name) {
        @ignored.push(:excluded(name))
        continue
      }

      if links.leads_out(folder.path, member.path, file.file_name) {
        fail Refusal.outward_link(name)
      }

      path: Path = "{member.path}/{file.file_name}"
      if seen.add(path, name, log_name) is some(repeat) {
        @ignored.push(:repeated(name, repeat))
      } else {
        entries.push(Entry { path, name, recipe })
      }
    }
  }
}

// Reads the first log, together with as many of the next as it can open. One that won't open comes
// first in the next call, which reports why, or succeeds if too many files were open.
fn read_some(
  entries: [Entry],
  thresholds: Thresholds,
  protocol: Protocol,
  described: [Format],
) -> List<Cell> {
  require entries.size > 0

  var opened = List<logs.Log>()
  opened.push(logs.open(entries[0].path, described) catch rows.Damage(damage) {
    fail Refusal.damaged(entries[0].name, damage)
  })

  for entry in entries[1..].first_items(max_open_logs - 1) {
    opened.push(logs.open(entry.path, described) catch _ { break })
  }

  logs.read_all(opened, thresholds, logs.Sizes {}, (at, edit timeline) => {
    Cell.of(entries[at].name, timeline.steps, protocol)
  }) catch logs.DamagedLog(bad) {
    fail Refusal.damaged(entries[bad.log].name, bad.damage)
  }
}
