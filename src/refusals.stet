// The reasons for which a command refuses its input, and the message and exit code of each.
import ./formats { Mistake }
import ./rows { Damage }

// A file is named as the user named it, or in a study, as reports do.
pub type Refusal =
  | damaged(log: Text, damage: Damage)
  | no_logs
  | may_be_same_cell(log: Text, earlier: Text)
  | over_100(recipe: Text)
  | bad_formats(file: Text, mistake: Mistake)
  | outward_link(name: Text)
  | no_such_log(name: Text)

pub fn Refusal.message(self) -> Text {
  match self {
    :damaged(log, damage) => "{log}: {damage.message()}"
    :no_logs => "no logs were found: they go in FOLDER/RECIPE/CELL.csv"
    :may_be_same_cell(log, earlier) => "{log}: may be the same cell as {earlier}"
    :over_100(recipe) => "{recipe}: is over 100% efficient, so its cells may discharge first"
    :bad_formats(file, mistake) => "{file}: line {mistake.line}: {mistake.reason}"
    :outward_link(name) => "{name}: is a link that leads out of its folder"
    :no_such_log(name) => "{name}: isn't a log in the study"
  }
}

pub fn Refusal.exit_code(self) -> u8 {
  match self {
    :damaged(_, _) | :no_logs | :may_be_same_cell(_, _) | :over_100(_) => 1
    :bad_formats(_, _) | :outward_link(_) | :no_such_log(_) => 2
  }
}
