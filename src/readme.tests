// Follows README.md's example, so change the two together.
import test_tabs { css, open_tab, role }
import server/scenarios { becomes_true }
import ./account { join_by_form, sign_in_by_form }
import ./main { play }

with scenarios

test "a newcomer gets from a fresh start to one session's results" with test_tabs {
  play(() => {
    (ann, admin) = (open_tab("/", browser: "private"), open_tab("/"))
    join_by_form(ann, "Ann")
    sign_in_by_form(admin, "admin", "a-password")

    admin.click("Plan a session")
    admin.type("Title", "Bore blend")
    admin.type("Usual water", "Mundaring Weir")
    admin.type("New source", "Leederville bore")
    admin.type("Proposed blend (% new source)", "20")
    admin.click("Create session")
    admin.type("People to add", "Ann")
    admin.click(role(:option, "Ann (Ann@example.com)"))
    admin.click("Add to panel")

    admin.click("Pouring sheet")
    circled = admin.texts(css(".trays .odd"))
    admin.click("← Back to the session")
    admin.click("Open session")
    admin.click("Open")

    expect becomes_true(15s, () => ann.is_visible("Start tasting"))
    ann.click("Start tasting")
    for round, right in circled {
      letter = if round >= 2 { right[..] } else if right == "A" { "B" } else { "A" }
      ann.click("Cup {letter}")
      ann.click("Lock in cup {letter}")
    }

    admin.click("Close session")
    admin.click("Close")
    expect becomes_true(15s, () => ann.is_visible("Your threshold is 12.5%"))
    for tab in [ann, admin] {
      expect tab.texts(css(".verdict, .range")) == [
        "1 of 1 panelist would notice a blend of 20%.",
        "Among customers, that's likely to be 21% to 100%.",
      ]
    }
  })
}
