// Tells whether a link leads out of its folder, from its text alone.
//
// It's the runtime that keeps the program from following such a link. But every call that tries
// makes it print advice for programmers, so this goes by the same rules, and asks first.
import file_details
import io
import system

// The runtime takes a longer chain for a loop.
const max_links = 40

// `folder` is the study, or a recipe in it. A link that goes out and comes back leads out too.
pub fn leads_out(study: Path, folder: Path, name: Str) -> Bool {
  var entered = List<Text>(), ahead: List<Text> = [name], links = 0
  while not ahead.is_empty() {
    next = ahead.remove(0)
    if next == ".." {
      if entered.pop() is none { return true }
      continue
    }

    entered.push(next)

    // No link has a NUL in its name. If a faulty disk lists one, opening it reports that.
    path = folder.inside(entered.join("/")) else return false
    kind = io.stat_no_follow(path)?.kind
    if kind == :folder { continue }
    if kind != :link or links == max_links { return false }

    links += 1
    target = system.decode_file_name(file_details.link_target(path))
    if target.starts_with("/") {
      below = names_below(study, folder, names_in(target)) else return true
      entered.clear()
      ahead = below + ahead
    } else {
      _ = entered.pop()
      ahead = names_in(target) + ahead
    }
  }

  false
}

// Returns what follows the folder in a full path, which may begin with where the folder really is,
// or with how the user named it.
fn names_below(study: Path, folder: Path, full_path: [Text]) -> List<Text>? {
  (real, written) = (names_in(io.real_path(folder)), names_in(folder.display()))
  if full_path.strip_prefix(real) is some(below) { return below }
  if folder.display().starts_with("/") { return full_path.strip_prefix(written) }
  if real.ends_with(written) and io.stat_no_follow(study)?.kind != :link { return none }

  // The user named it through a link, from the working folder. The program may not ask where that
  // is, so it could be anywhere on this path, and the runtime has to decide.
  for at in 0..full_path.size {
    if full_path[at..].strip_prefix(written) is some(below) { return below }
  }

  none
}

fn names_in(path: Str) -> List<Text> {
  path.split('/').filter(name => name != "" and name != ".").map(name => copy name)
}
