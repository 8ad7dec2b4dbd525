// The CSV files of a session and of a study.
import calls { Edit }
import test_tabs { BrowserTab, css }
import server/scenarios
import ./account
import ./findings { week_rows }
import ./helpers { Room, Week, closed, prepared, results_for, week, wrong_cup }
import ./main { play }

with scenarios

test "the results can be downloaded for a spreadsheet" with test_tabs {
  play(() => {
    room = closed()
    tab = room.tess.open_tab("/sessions/{room.id}")
    tab.click("Download CSV")
    file = copy tab.downloads()[0]
    rows = file.text().lines().map(line => line.split(',').list().map(cell => Text(cell)))
    expect file.name == "tasting-2027-03-01.csv" and rows.size == 7
    expect rows[0][1..7].join("|")
      == "Panelist|Threshold|Odd cup at 5%|Pick at 5%|Odd cup at 12.5%|Pick at 12.5%"
    expect rows[1..].map(row => row[..2].join(" "))
      == ["1 ann", "2 bo", "3 cy", "4 di", "5 ed", "6 flo"]
    expect rows[1..].map(row => row[2])
      == ["25%", "None found", "5%", "Didn't finish", "25%", "50%"]

    // Ann was right in the first round and wrong in the second. Di stopped after two.
    odd_cups = copy results_for(room.tess, room.id).scorecards[0].odd_cups
    expect rows[1][..7].join(" ")
      == "1 ann 25% {odd_cups[0].letter} {odd_cups[0].letter} {odd_cups[1].letter} {wrong_cup(odd_cups[1]).letter}"
    expect rows[4][8] == "" and rows[4][10] == ""
  })
}

test "the table can be downloaded for a spreadsheet, which names the waters" with test_tabs {
  play(() => {
    Week { lab, monday, tuesday, wednesday } = week()
    tab = lab.tess.open_tab("/studies/{lab.study_of([wednesday, tuesday, monday])}")
    tab.click("Download CSV")
    file = copy tab.downloads()[0]
    rows = file.text().lines().map(line => line.replace(",", "|"))
    expect file.name == "study-2027-03-01.csv" and rows[1..] == week_rows
    expect rows[0].ends_with(
      "Panelist|Threshold in the study (Leederville bore blended into Mundaring Weir)|Session 3: Monday (2027-03-01)|Session 1: Tuesday (2027-03-02)|Session 2: Wednesday (2027-03-03)"
    )
  })
}

// ## Awkward names, and the order of the rows

const zoe = `Zoë "Z" O'Neil, Jr`

// Ann, Bo and Cy have trays 1 to 3, and get 25%, 5% and "None found". After the close, Ann takes a
// name with quotes and a comma, and Bo one that a spreadsheet would run.
fn with_awkward_names() -> Room {
  room = prepared(["ann", "bo", "cy"])
  room.hold(["--++", "++++", "+++-"])
  _ = room.panel[0].client.send(Server.account.rename(Edit.of("ann", zoe)))
  _ = room.panel[1].client.send(Server.account.rename(Edit.of("bo", "=1+1")))
  room
}

// Downloads the screen's CSV, and returns the lines below its heading.
fn downloaded_rows(tab: BrowserTab) -> List<Text> {
  tab.click("Download CSV")
  (tab.downloads().last() else never).text().lines()[1..].map(line => Text(line))
}

// Each row's name and thresholds, in a study of that session. A formula's row is all in quotes.
const zoe_row = `"Zoë ""Z"" O'Neil, Jr",25%,25%`
const bo_row = `"'=1+1","5%","5%"`
const cy_row = "cy,None found,None found"

test "a session's CSV keeps each new name whole and inert, and the trays' order however it's sorted"
    with test_tabs {
  play(() => {
    room = with_awkward_names()
    tab = room.tess.open_tab("/sessions/{room.id}")
    expect tab.texts(css(".scorecards td.named")) == ["=1+1", zoe, "cy"]
    rows = downloaded_rows(tab)
    expect rows.size == 3 and rows[0].starts_with(`1,"Zoë ""Z"" O'Neil, Jr",25%,`)
    expect rows[1].starts_with(`"2","'=1+1","5%",`) and rows[2].starts_with("3,cy,None found,")

    tab.click("Panelist")
    expect tab.texts(css(".scorecards td.named")) == ["=1+1", "cy", zoe]
    expect downloaded_rows(tab) == rows
  })
}

test "a study's CSV keeps each new name whole and inert, and follows the table's order"
    with test_tabs {
  play(() => {
    room = with_awkward_names()
    tab = room.tess.open_tab("/sessions/{room.id}")
    tab.click("Start a study")
    expect downloaded_rows(tab) == [bo_row, zoe_row, cy_row]
    tab.click("Panelist")
    expect downloaded_rows(tab) == [bo_row, cy_row, zoe_row]
  })
}
