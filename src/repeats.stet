// Tells which of a recipe's files repeat an earlier one. A link to a log, or a copy of one, would
// otherwise pass for a replicate that agrees perfectly, and shrink the recipe's scatter.
import io
import ./copies { Originals }
import ./folders { FileId, LogName }
import ./refusals { Refusal }

pub type Repeat = same_file(first: Text) | same_contents(first: Text)

// A recipe's files so far.
pub type Seen {
  files: Map<FileId, SeenFile> = Map(),
  originals: Originals<FileId> = Originals.new(),
  by_stem: Map<Text, List<Namesake>> = Map(),
}

pub fn Seen.new() -> Seen { Seen {} }

// `original` is the first file that has these bytes, which may be this one.
data SeenFile { first_name: Text, original: FileId }
data Namesake { name: Text, extension: Text, original: FileId }

// Says which earlier file this one repeats, if any. What's missing, or isn't a file, is reported
// when it's opened as a log. It fails for what may be an earlier cell, in another format.
pub fn Seen.add(edit self, path: Path, name: Str, log_name: LogName) -> Repeat? {
  stat = try io.stat(path)
  if stat.kind != :file { return none }
  (original, repeat) = @add_file(path, name, stat)

  extension = log_name.extension
  edit namesakes = @by_stem.get_or_insert(log_name.stem, [])
  for earlier in namesakes {
    if earlier.extension != extension and earlier.original != original {
      fail Refusal.may_be_same_cell(name, earlier.name)
    }
  }

  namesakes.push(Namesake { name, extension, original })
  repeat
}

// An excluded log can be repeated, but it isn't a cell, so its name clashes with none.
pub fn Seen.add_excluded(edit self, path: Path, name: Str) {
  // A loop of links is :invalid. Like a broken link, it has no bytes to repeat.
  found = io.stat(path) catch io.Error { reason: :invalid, .. } { return }
  if found is some(stat) and stat.kind == :file { _ = @add_file(path, name, stat) }
}

// Returns the first file that has this one's bytes, and how this one repeats another, if it does.
fn Seen.add_file(edit self, path: Path, name: Str, stat: io.Stat) -> (FileId, Repeat?) {
  id = FileId.of(stat)
  if @files.get(id) is some(known) { return (known.original, :same_file(known.first_name)) }

  original = @originals.add(path, id, stat.size) else id
  @files[id] = SeenFile { first_name: name, original }
  if original == id { return (id, none) }
  (original, :same_contents(@files[original].first_name))
}
