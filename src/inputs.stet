// Finds and reads the logs that the user named.
import io
import printf
import ./cells { Cell }
import ./cycles { Protocol }
import ./logs
import ./recipes { Recipe }
import ./rows
import ./steps { Thresholds, Timeline }

pub data BadInput { message: Text }

// A damaged log is reported under `name`.
pub fn read_log(path: Path, name: Str, thresholds: Thresholds) -> Timeline {
  logs.read(path, thresholds) catch rows.Damage(damage) {
    fail BadInput { message: "{name}: {damage.message()}" }
  }
}

// What's ignored is listed, so that a misplaced log can't drop out of a ranking unnoticed.
pub data Study { recipes: List<Recipe> = [], ignored: List<Text> = [] }

// Reads every FOLDER/RECIPE/CELL.csv.
pub fn read_study(folder: Path, thresholds: Thresholds, protocol: Protocol) -> Study {
  var study = Study {}
  for recipe_name in visible_names(folder) {
    recipe_folder: Path = "{folder}/{recipe_name}"
    var recipe = Recipe { name: printf.replace_control_chars(recipe_name), cells: [] }
    if io.stat(recipe_folder)?.kind != :folder {
      study.ignored.push(recipe.name)
      continue
    }

    for file_name in visible_names(recipe_folder) {
      name = "{recipe.name}/{printf.replace_control_chars(file_name)}"
      if file_name.lower_ascii().ends_with(".csv") {
        timeline = read_log("{recipe_folder}/{file_name}", name, thresholds)
        recipe.cells.push(Cell.of(name, timeline.steps, protocol))
      } else {
        study.ignored.push(name)
      }
    }

    study.recipes.push(recipe)
  }

  if study.recipes.all(recipe => recipe.cells.is_empty()) {
    fail BadInput { message: "no logs were found: they go in FOLDER/RECIPE/CELL.csv" }
  }

  study
}

fn visible_names(folder: Path) -> List<Text> {
  io.list_names(folder).filter(name => not name.starts_with("."))
}
