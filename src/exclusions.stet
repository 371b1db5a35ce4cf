// Finds the logs that the user excluded. They're given by name, as reports write them.
import ./folders { FileId, Listed, Member, StudyFolder }
import ./refusals { Refusal }

// Fails for the first name that isn't a log's. If one is in a recipe that couldn't be listed, it
// fails with the reason for that.
pub fn check_names(members: [Member], excluded: Set<Text>) {
  claim if succeeds {
    every name in excluded { members.any(member => member.has_log(name)) }
  }

  var found = Set<Text>()
  for member in members {
    listed = member.listing() catch error {
      if excluded.any(name => name.starts_with("{member.name}/")) { fail error }
      continue
    }

    listing = listed else continue
    for file in listing.files {
      if is_excluded(file, excluded) { found.add(file.name) }
    }
  }

  for name in excluded {
    if not found.has(name) { fail Refusal.no_such_log(name) }
  }
}

// The logs that are excluded from a recipe's folder, under any of that folder's names.
pub fn logs_in(study: StudyFolder, folder: FileId, excluded: Set<Text>) -> List<read Listed> {
  var found = List<read Listed>()
  for at in study.by_folder[folder] {
    :recipe(listing) = study.members[at].contents else panic("only a recipe has a folder")
    for file in listing.files {
      if is_excluded(file, excluded) { found.push(file) }
    }
  }

  found
}

fn is_excluded(file: Listed, excluded: Set<Text>) -> Bool {
  file.log_name is not none and excluded.has(file.name)
}
