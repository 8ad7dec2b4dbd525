// A session's results as a CSV file, with a row for each person.
import browser
import csv
import ../../share/blend
import ../../src/results { Results, Scorecard }
import ./parts { outcome_label }

pub fn file_for(results: Results) -> File {
  var heading: List<Text> = ["Tray", "Panelist", "Threshold"]
  for rung in results.plan.ladder {
    heading.extend(["Odd cup at {blend.label(rung)}", "Pick at {blend.label(rung)}"])
  }

  var sheet = csv.Writer.for_people(',', [:general, :words])
  sheet.write_row(heading)
  for card in results.scorecards { sheet.write_row(row_for(card)) }

  // Without the byte-order mark, Excel misreads accented names.
  File(["\u{feff}{sheet.take_text()}"], "tasting-{results.plan.day}.csv")
}

fn row_for(card: Scorecard) -> List<Text> {
  var cells: List<Text> = ["{card.tray}", copy card.name, outcome_label(card.outcome)]
  for round, odd_cup in card.odd_cups {
    cells.push(odd_cup.letter)
    cells.push(card.picks.get(round)?.letter else "")
  }

  cells
}
