// cycleff: reads the files that the command line names, and prints the result.
import cli
import io
import system
import ./exports
import ./folders { NoSuchLog, OutwardLink }
import ./inputs { BadFormats, BadInput, read_log }
import ./options { Options }
import ./recipes
import ./report

fn run(given: Options) -> Text {
  described = match given.formats {
    some(file) => inputs.read_formats(file.path(), file.text())
    none => []
  }

  match given.command {
    :steps(log, listing) => {
      timeline = read_log(log.path(), log.text(), given.thresholds(listing.max_gap), described)
      exports.steps_csv(timeline.steps)
    }
    :cycles(log, cycling) => {
      timeline = read_log(log.path(), log.text(), given.thresholds(cycling.max_gap), described)
      exports.cycles_csv(timeline.steps, cycling.protocol())
    }
    :rank(folder, cycling, ranking) => {
      study = inputs.read_study(
        folder.path(),
        given.thresholds(cycling.max_gap),
        cycling.protocol(),
        described,
        Set.of(ranking.exclude),
      )
      comparison = recipes.compare(study.recipes, ranking.through, ranking.accuracy())
      if comparison.first_over_100() is some(name) {
        fail BadInput {
          message: "{name}: is over 100% efficient, so its cells may discharge first",
        }
      }

      report.text(study.recipes, comparison, study.ignored, cycling.protocol())
    }
  }
}

fn main() -> u8 {
  given = cli.read<Options>("cycleff") catch e { return cli.report(e) }
  output = run(given) catch e {
    return match e {
      BadInput(bad) => io.report(1, "cycleff: {system.unquoted_line(bad.message)}")
      BadFormats(bad) => io.report(2, "cycleff: {system.unquoted_line(bad.message)}")
      OutwardLink(link) => io.report(
        2,
        "cycleff: {system.unquoted_line(link.name)}: is a link that leads out of its folder",
      )
      NoSuchLog(unknown) =>
        io.report(2, "cycleff: {system.unquoted_line(unknown.name)}: isn't a log in the study")
      io.Error(error) => io.report(2, "cycleff: {error}")
    }
  }

  io.with_stdout(add => add(output)) catch e {
    return io.report(3, "cycleff: the output is incomplete: {e}")
  }

  0
}
