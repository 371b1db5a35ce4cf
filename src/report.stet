// Words a comparison for a person to read.
import unicode
import ./cells { Cell }
import ./cycles { Interruption, Protocol }
import ./csv_output { milli_hours }
import ./recipes { Comparison, Overlap, Recipe, Standing }
import ./rosters { Ignored }

// The cycles command lists them all.
const max_cycles_listed = 5

pub fn text(
  all: [Recipe],
  comparison: Comparison,
  ignored: [Ignored],
  protocol: Protocol,
  has_formats: Bool,
) -> Text {
  // No report ranks a recipe that surely gave back more charge than it was given.
  proved require every standing in comparison.standings {
    not standing.figures.is_surely_over_100()
  }

  var sections = List<Text>()
  if comparison.window is some(window) and not comparison.standings.is_empty() {
    reason = if window.shortest is some(cell) { ", the last complete one of {cell}" } else { "" }
    sections.push(
      "Normal cycles, up to cycle {window.through}{reason}\n{efficiency_table(comparison.standings)}"
    )
    sections.push(verdict(comparison.standings))
    sections.push("Capacity in those cycles\n{capacity_table(comparison.standings)}")
    sections.push(
      "Conditioning cycles, which aren't ranked\n{conditioning_table(comparison.standings)}"
    )
  } else {
    sections.push("No recipe can be ranked.\n")
  }

  notes = omissions(all, comparison, protocol) + ignored_files(ignored, has_formats)
  if not notes.is_empty() { sections.push("Left out\n{notes}") }
  sections.join("\n")
}

fn percent(share: F64, places: Int) -> Text {
  without_negative_zero((share * 100.0).to_fixed(places))
}

fn ppm(share: F64) -> Text { without_negative_zero((share * 1e6).to_fixed(1)) }
fn mah(coulombs: F64) -> Text { without_negative_zero(milli_hours(coulombs).to_fixed(5)) }

fn without_negative_zero(number: Str) -> Text {
  if number.bytes.all(byte => byte is '-' | '0' | '.') { number.trim_prefix("-") } else { number }
}

fn efficiency_table(standings: [Standing]) -> Text {
  var rows: List<List<Text>> = [
    ["rank", "recipe", "cells", "cycles", "efficiency %", "loss ppm", "± ppm", "scatter", "tester"],
  ]

  for standing in standings {
    figures = standing.figures
    is_tied = standings.count(other => other.rank == standing.rank) > 1
    rows.push([
      "{standing.rank}{if is_tied { "=" } else { "" }}",
      figures.name,
      "{figures.cycles_by_cell.size}",
      "{figures.cycles_by_cell.sum(cycles => cycles.size)}",
      percent(figures.efficiency, 4),
      ppm(1.0 - figures.efficiency),
      ppm(figures.uncertainty()),
      ppm(figures.scatter),
      ppm(figures.tester_limit),
    ])
  }

  unicode.format_table(rows, [:left, :left, :right, :right, :right, :right, :right, :right, :right])
}

fn verdict(standings: [Standing]) -> Text {
  var lines = ""
  for group in standings.chunks_by(standing => standing.rank) {
    if group.size == 1 { continue }
    lines.add("Tied at rank {group[0].rank}: {names(group)}\n")
    for better in group {
      beaten = group.filter(other => better.figures.range().beats(other.figures.range()))
      if not beaten.is_empty() {
        lines.add("  Taken as a pair, {better.figures.name} does beat {names(beaten)}\n")
      }
    }
  }

  if standings.size == 1 { return "There's no other recipe to compare it with.\n" }
  if lines.is_empty() { "Every recipe can be told from the others.\n" } else { lines }
}

fn names(standings: [Standing]) -> Text {
  standings.map(standing => standing.figures.name).join(", ")
}

fn capacity_table(standings: [Standing]) -> Text {
  var rows: List<List<Text>> = [["recipe", "mean mAh", "fade %/cycle", "± %/cycle"]]
  for standing in standings {
    figures = standing.figures
    rows.push([
      figures.name,
      mah(figures.capacity),
      percent(figures.fade, 4),
      percent(figures.fade_uncertainty(), 4),
    ])
  }

  unicode.format_table(rows, [:left, :right, :right, :right])
}

fn conditioning_table(standings: [Standing]) -> Text {
  var rows: List<List<Text>> = [["recipe", "first efficiency %", "lost mAh"]]
  for standing in standings {
    figures = standing.figures
    first = figures.first_efficiency.map(share => percent(share, 2)) else "-"
    lost = figures.conditioning_loss.map(coulombs => mah(coulombs)) else "-"
    rows.push([figures.name, first, lost])
  }

  unicode.format_table(rows, [:left, :right, :right])
}

fn omissions(all: [Recipe], comparison: Comparison, protocol: Protocol) -> Text {
  var notes = comparison.overlap.map(overlap => unshared_cycles(overlap)) else ""
  for name in comparison.unranked {
    notes.add("{name}: has fewer than {recipes.min_cells} cells that can be compared\n")
  }

  for (name, why) in comparison.left_out {
    notes.add(match why {
      :too_few_cycles => "{name}: has fewer than {cells.min_cycles} normal cycles to compare\n"
      :stopped_early(last) => "{name}: its last complete cycle is {last}\n"
    })
  }

  for recipe in all {
    for cell in recipe.cells { notes.add(interruptions(cell, protocol)) }
  }

  notes
}

fn ignored_files(ignored: [Ignored], has_formats: Bool) -> Text {
  a_log = if has_formats { "a log" } else { "a .csv file" }
  var notes = ""
  for file in ignored {
    notes.add(match file {
      :not_a_log(name) => "{name}: isn't {a_log} in a recipe's folder\n"
      :repeated(name, :same_file(first)) => "{name}: is the same file as {first}\n"
      :repeated(name, :same_contents(first)) => "{name}: has the same contents as {first}\n"
      :excluded(name) => "{name}: was excluded\n"
    })
  }

  notes
}

fn unshared_cycles(overlap: Overlap) -> Text {
  if not overlap.is_enough() {
    return "all cells: they share fewer than {cells.min_cycles} normal cycles\n"
  }

  if overlap.partial.is_empty() { return "" }
  "all cells: {cycle_list(overlap.partial)}: not normal in every cell compared\n"
}

fn interruptions(cell: Cell, protocol: Protocol) -> Text {
  var notes = ""
  for reason in Interruption.all {
    numbers = cell.interrupted
      .filter(cycle => cycle.status == :interrupted(reason))
      .map(cycle => cycle.number)
    if numbers.is_empty() { continue }
    why = explanation(reason, has_discharge_taper: protocol.discharge_taper is not none)
    notes.add("{cell.name}: {cycle_list(numbers)}: {why}\n")
  }

  notes
}

fn cycle_list(numbers: [Size]) -> Text {
  noun = if numbers.size == 1 { "cycle" } else { "cycles" }
  unlisted = numbers.size - max_cycles_listed
  more = if unlisted > 0 { " and {unlisted} more" } else { "" }
  listed = numbers.first_items(max_cycles_listed).map(number => "{number}").join(", ")
  "{noun} {listed}{more}"
}

table explanation(reason: Interruption, has_discharge_taper: Bool) -> Str {
  :gap              | _     => "samples are missing for longer than --max-gap"
  :unfinished       | _     => "the log stops before the discharge is over"
  :paused           | _     => "the charge or the discharge stopped and started again"
  :unknown_start    | _     => "the cell may not have started empty"
  :charge_cutoff    | _     => "the charge didn't end at --upper and --taper"
  :discharge_cutoff | true  => "the discharge didn't end at --lower and --discharge-taper"
  :discharge_cutoff | false => "the discharge didn't end at --lower"
  :no_flow          | _     => "the charge or the discharge moved nothing"
}
