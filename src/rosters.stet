// Decides which of a study's files are cells, and why the others aren't.
import io
import ./exclusions
import ./folders { Listing, Member, StudyFolder }
import ./links
import ./refusals { Refusal }
import ./repeats { Repeat, Seen }

// A cell's log, and the position of its recipe.
pub data Entry { path: Path, name: Text, recipe: Size }

pub type Ignored = not_a_log(name: Text) | repeated(name: Text, Repeat) | excluded(name: Text)

pub type Obstacle = refused(Refusal) | unreadable(io.Error)

// Each list is in order of name. If there's an obstacle, they have just what came before it.
pub data Roster {
  recipes: List<Text> = [],
  entries: List<Entry> = [],
  ignored: List<Ignored> = [],
  obstacle: Obstacle? = none,
}

// No excluded log is a cell, and nothing else is listed as excluded.
pub spec fn Roster.respects(self, excluded: Set<Text>) -> Bool {
  (every entry in @entries { not excluded.has(entry.name) }) and every file in @ignored {
    if file is :excluded(name) { excluded.has(name) }
  }
}

pub fn Roster.of(study: StudyFolder, excluded: Set<Text>) -> Roster {
  claim result.respects(excluded)
  claim every name in excluded {
    if result.obstacle is none and study.members.any(member => member.has_log(name)) {
      result.ignored.has(:excluded(name))
    }
  }

  var roster = Roster {}
  for member in study.members {
    roster.add_member(study, member, excluded) catch failure {
      roster.obstacle = match failure {
        Refusal(refusal) => :refused(refusal)
        io.Error(error) => :unreadable(error)
      }

      break
    }
  }

  roster
}

fn Roster.add_member(edit self, study: StudyFolder, member: Member, excluded: Set<Text>) {
  proved require @respects(excluded)
  claim @respects(excluded)
  claim every name in excluded {
    if succeeds and (member.has_log(name) or (old @ignored).has(:excluded(name))) {
      @ignored.has(:excluded(name))
    }
  }

  listing = member.listing() else {
    @ignored.push(:not_a_log(member.name))
    return
  }

  recipe = @recipes.size
  @recipes.push(member.name)
  var seen = excluded_files(study, member, listing, excluded)
  for file in listing.files {
    name = file.name
    log_name = file.log_name else {
      @ignored.push(:not_a_log(name))
      continue
    }

    if excluded.has(name) {
      @ignored.push(:excluded(name))
      continue
    }

    if links.leads_out(study.path, member.path, file.file_name) { fail Refusal.outward_link(name) }
    path: Path = "{member.path}/{file.file_name}"
    match seen.add(path, name, log_name) {
      some(repeat) => @ignored.push(:repeated(name, repeat))
      none => @entries.push(Entry { path, name, recipe })
    }
  }
}

// A recipe's excluded logs are seen first, so that no link or copy can stand in for one, even under
// an earlier name.
fn excluded_files(
  study: StudyFolder,
  member: Member,
  listing: Listing,
  excluded: Set<Text>,
) -> Seen {
  var seen = Seen.new()
  for log in exclusions.logs_in(study, listing.folder, excluded) {
    if links.leads_out(study.path, member.path, log.file_name) { continue }
    seen.add_excluded("{member.path}/{log.file_name}", log.name)
  }

  seen
}
