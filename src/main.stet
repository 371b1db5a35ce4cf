// cycleff: reads the files that the command line names, and prints the result.
import cli
import io
import system
import ./csv_output
import ./cycles { Protocol }
import ./inputs { Study, read_log }
import ./options { Options, Ranking }
import ./recipes
import ./refusals { Refusal }
import ./report

fn rank(study: Study, protocol: Protocol, ranking: Ranking, has_formats: Bool) -> Text {
  comparison = recipes.compare(study.recipes, ranking.through, ranking.accuracy())
  if comparison.first_over_100() is some(recipe) { fail Refusal.over_100(recipe) }
  report.text(study.recipes, comparison, study.ignored, protocol, has_formats)
}

fn run(given: Options) -> Text {
  described = match given.formats {
    some(file) => inputs.read_formats(file.path(), file.text())
    none => []
  }

  match given.command {
    :steps(log, listing) => {
      timeline = read_log(log.path(), log.text(), given.thresholds(listing.max_gap), described)
      csv_output.of_steps(timeline.steps)
    }
    :cycles(log, cycling) => {
      timeline = read_log(log.path(), log.text(), given.thresholds(cycling.max_gap), described)
      csv_output.of_cycles(timeline.steps, cycling.protocol())
    }
    :rank(folder, cycling, ranking) => {
      study = inputs.read_study(
        folder.path(),
        given.thresholds(cycling.max_gap),
        cycling.protocol(),
        described,
        Set.of(ranking.exclude),
      )
      rank(study, cycling.protocol(), ranking, has_formats: not described.is_empty())
    }
  }
}

fn main() -> u8 {
  given = cli.read<Options>("cycleff") catch e { return cli.report(e) }
  output = run(given) catch e {
    return match e {
      Refusal(refusal) =>
        io.report(refusal.exit_code(), "cycleff: {system.unquoted_line(refusal.message())}")
      io.Error(error) => io.report(2, "cycleff: {error}")
    }
  }

  io.with_stdout(add => add(output)) catch e {
    return io.report(3, "cycleff: the output is incomplete: {e}")
  }

  0
}
