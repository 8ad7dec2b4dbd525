// The CSV files of a session and of a study.
import test_tabs
import server/scenarios
import ./findings { week_rows }
import ./helpers { Week, closed, results_for, week, wrong_cup }
import ./main { play }

with scenarios

test "the results can be downloaded for a spreadsheet" with test_tabs {
  play(() => {
    room = closed()
    tab = room.tess.open_tab("/sessions/{room.id}")
    tab.click("Download CSV")
    file = copy tab.downloads()[0]
    rows = file.text().lines().map(line => line.split(',').list().map(cell => Text(cell)))
    expect file.name == "tasting-2027-03-01.csv" and rows.size == 7
    expect rows[0][1..7].join("|")
      == "Panelist|Threshold|Odd cup at 5%|Pick at 5%|Odd cup at 12.5%|Pick at 12.5%"
    expect rows[1..].map(row => row[..2].join(" "))
      == ["1 ann", "2 bo", "3 cy", "4 di", "5 ed", "6 flo"]
    expect rows[1..].map(row => row[2])
      == ["25%", "None found", "5%", "Didn't finish", "25%", "50%"]

    // Ann was right in the first round and wrong in the second. Di stopped after two.
    odd_cups = copy results_for(room.tess, room.id).scorecards[0].odd_cups
    expect rows[1][..7].join(" ")
      == "1 ann 25% {odd_cups[0].letter} {odd_cups[0].letter} {odd_cups[1].letter} {wrong_cup(odd_cups[1]).letter}"
    expect rows[4][8] == "" and rows[4][10] == ""
  })
}

test "the table can be downloaded for a spreadsheet, which names the waters" with test_tabs {
  play(() => {
    Week { lab, monday, tuesday, wednesday } = week()
    tab = lab.tess.open_tab("/studies/{lab.study_of([wednesday, tuesday, monday])}")
    tab.click("Download CSV")
    file = copy tab.downloads()[0]
    rows = file.text().lines().map(line => line.replace(",", "|"))
    expect file.name == "study-2027-03-01.csv" and rows[1..] == week_rows
    expect rows[0].ends_with(
      "Panelist|Threshold in the study (Leederville bore blended into Mundaring Weir)|Session 3: Monday (2027-03-01)|Session 1: Tuesday (2027-03-02)|Session 2: Wednesday (2027-03-03)"
    )
  })
}
