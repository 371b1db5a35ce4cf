// Lists a study's folders, without looking at any log.
import io
import printf
import ./formats { Format }
import ./links
import ./refusals { Refusal }

pub data FileId { device: Int, inode: Int }

pub fn FileId.of(stat: io.Stat) -> FileId { FileId { device: stat.device, inode: stat.inode } }

// A log's file name, parted at its last dot. The extension is in lower case.
pub data LogName { stem: Text, extension: Text }

fn LogName.of(file_name: Str, described: [Format]) -> LogName? {
  (stem, ending) = file_name.cut_last('.')
  extension = (try ending).lower_ascii()
  is_log = extension == "csv" or described.any(format => format.extension == extension)
  if is_log { LogName { stem, extension } } else { none }
}

// Something in a recipe's folder.
pub data Listed {
  name: Text,  // as reports write it
  file_name: Text,
  log_name: LogName?,  // none if it isn't a log
}

pub data Listing { folder: FileId, files: List<Listed> }

// Something in the study's own folder.
pub data Member { name: Text, path: Path, contents: Contents }

// A failure is kept for its turn, since the first thing that's wrong, by name, is reported.
pub type Contents = recipe(Listing) | not_a_folder | outward_link | unreadable(io.Error)

// The members are in order of name, as each recipe's files are. A link can give one folder two
// names, so `by_folder` has the positions of all the members that name each.
pub data StudyFolder { path: Path, members: List<Member>, by_folder: Map<FileId, List<Size>> }

pub fn list(study: Path, described: [Format]) -> StudyFolder {
  var members = List<Member>(), by_folder = Map<FileId, List<Size>>()
  for at, name in visible_names(study) {
    contents = contents_of(study, name, described) catch error { Contents.unreadable(error) }
    if contents is :recipe(listing) { by_folder.get_or_insert(listing.folder, []).push(at) }
    members.push(Member {
      name: printf.replace_control_chars(name),
      path: "{study}/{name}",
      contents,
    })
  }

  StudyFolder { path: study, members, by_folder }
}

fn contents_of(study: Path, name: Str, described: [Format]) -> Contents {
  if links.leads_out(study, study, name) { return :outward_link }
  folder: Path = "{study}/{name}"
  stat = io.stat(folder) else return :not_a_folder
  if stat.kind != :folder { return :not_a_folder }

  files = visible_names(folder).map(file_name => Listed {
    name: printf.replace_control_chars("{name}/{file_name}"),
    file_name,
    log_name: LogName.of(file_name, described),
  })

  :recipe(Listing { folder: FileId.of(stat), files })
}

// Returns none if it isn't a recipe, and fails if it couldn't be listed.
pub fn Member.listing(self) -> read Listing? {
  match @contents {
    :recipe(listing) => listing
    :not_a_folder => none
    :outward_link => fail Refusal.outward_link(@name)
    :unreadable(error) => fail error
  }
}

pub spec fn Listed.is_log(self, name: Text) -> Bool { @name == name and @log_name is not none }

pub spec fn Member.has_log(self, name: Text) -> Bool {
  @contents is :recipe(listing) and listing.files.any(file => file.is_log(name))
}

fn visible_names(folder: Path) -> List<Text> {
  io.list_names(folder).filter(name => not name.starts_with("."))
}
