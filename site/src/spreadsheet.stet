// A session's results, or a study's, as a CSV file, with a row for each person.
import browser
import csv
import ../../share/blend
import ../../src/findings { Findings, Participant }
import ../../src/results { Results, Scorecard }
import ./parts { outcome_label, session_label }

pub fn file_for(results: Results) -> File {
  var heading: List<Text> = ["Tray", "Panelist", "Threshold"]
  for rung in results.plan.ladder {
    heading.extend(["Odd cup at {blend.label(rung)}", "Pick at {blend.label(rung)}"])
  }

  var sheet = csv.Writer.for_people(',', [:general, :words])
  sheet.write_row(heading)
  for card in results.scorecards { sheet.write_row(row_for(card)) }
  file_of(sheet, "tasting-{results.plan.day}.csv")
}

// Without the byte-order mark, Excel misreads accented names.
fn file_of(take sheet: csv.Writer, name: Str) -> File {
  File(["\u{feff}{sheet.take_text()}"], name)
}

fn row_for(card: Scorecard) -> List<Text> {
  var cells: List<Text> = ["{card.tray}", copy card.name, outcome_label(card.outcome)]
  for round, odd_cup in card.odd_cups {
    cells.push(odd_cup.letter)
    cells.push(card.picks.get(round)?.letter else "")
  }

  cells
}

// `people` are the study's, in the order to list them.
pub fn file_for_study(study: Findings, people: [Participant]) -> File {
  waters = "{study.plan.new_source.name} blended into {study.plan.usual_water.name}"
  heading: List<Text> = ["Panelist", "Threshold in the study ({waters})"]
  var sheet = csv.Writer.for_people(',', [:words])
  sittings = study.sittings.map(it => session_label(it.number, it.title, "{it.day}"))
  sheet.write_row(heading + sittings)
  for person in people {
    cells: List<Text> = [copy person.name, outcome_label(person.outcome)]
    sheet.write_row(cells + person.by_sitting.map(outcome => outcome.map(outcome_label) else ""))
  }

  file_of(sheet, "study-{study.plan.day}.csv")
}
