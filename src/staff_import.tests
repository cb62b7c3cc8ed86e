import test_tabs { css }
import server/scenarios
import ./main { play }
import ./helpers/accounts { invited, signed_in }
import ./helpers/offices { add_floor, five_person_office, hire, two_person_office }
import ./helpers/roll_calls { current_roll, occupant }
import ./helpers/running_drills { start_drill }
import ./helpers/tabs { cells }

with scenarios

test "pasted rows are added, but for those who are already listed" with test_tabs {
  play(() => {
    officer = signed_in("admin")
    _ = hire(officer, "Ada", add_floor(officer, "Ground", 0))
    tab = officer.open_tab("/staff")
    tab.click("Import")
    rows = "Name|Floor\nada|Ground|Sales\n\n\"Lee, Bea\"| ground |Legal|555\nCal|Ground\n"
    tab.type("Rows", rows.replace("|", each("\t", ",", ";")))
    tab.click("Add them")
    expect tab.is_visible("Added 2 people. 1 was already listed.")
    expect cells(tab, "tbody td")
      == ["Ada", "Sales", "Ground", "Cal", "Ground", "Lee, Bea", "Legal", "Ground", "555"]
  })
}

test "a wrong row is named, and nobody is added" {
  play(() => {
    officer = signed_in("admin")
    _ = add_floor(officer, "Ground", 0)
    for (row, problem) in [
      ("Bea,Grund", "Line 2: the building has no floor called “Grund”."),
      (",Ground", "Line 2: enter a name"),
      ("ADA,Ground", "Line 2: ADA is there twice."),
      ("\"Bea,Ground", "can't be read"),
    ] {
      expect officer.send(Server.staff_import.add_rows("Ada,Ground\n{row}")) fails e
        and e.message.contains(problem)
    }

    expect officer.send(Server.employees.list()).is_empty()
  })
}

test "the sample fills an empty building, and only an empty one" with test_tabs {
  play(() => {
    officer = signed_in("admin")
    officer.open_tab("/building").click("Load a sample building")
    expect officer.send(Server.floors.list()).map(it => it.headcount) == [6, 10, 9, 7]
    expect officer.send(Server.staff_import.load_sample()) fails e and e.kind is :invalid
  })
}

test "a file that a spreadsheet saved is imported" with test_tabs {
  play(() => {
    officer = signed_in("admin")
    _ = add_floor(officer, "Ground", 0)
    tab = officer.open_tab("/staff")
    tab.click("Import")
    tab.add_file("staff.csv", "text/csv", "\u{feff}Name,Floor\r\nZoë,Ground\r\n")
    tab.type(css("input[type=file]"), "staff.csv")
    tab.click("Add them")
    expect cells(tab, "tbody td") == ["Zoë", "Ground"]
  })
}

test "an import leaves a listed person's phone number alone" {
  play(() => {
    officer = signed_in("admin")
    _ = hire(officer, "Ada", add_floor(officer, "Ground", 0), phone: "555 0100")
    _ = officer.send(Server.staff_import.add_rows("Ada,Ground,Sales,{each("", "555 0199")}"))
    expect officer.send(Server.employees.list()).map(it => it.details.phone) == ["555 0100"]
  })
}

test "a sheet with phone numbers and no departments is refused, since wardens would see them" {
  play(() => {
    officer = signed_in("admin")
    _ = add_floor(officer, "Ground", 0)
    rows: Text = "{each("Name,Floor,Phone\n", "")}Ada,Ground,07700 900101"
    expect officer.send(Server.staff_import.add_rows(rows)) fails e
      and e.message.contains("the third column is for the department, which wardens can see.")
    expect officer.send(Server.employees.list()).is_empty()
  })
}

table Column  | heading: Str | cell: Str {
  department  | "Department" | "Area 51"
  cost_center | "DEPARTMENT" | "4100200"
  phone       | "Phone"      | "07700 900199"
  mobile      | "Mobile no." | "+1 (555) 010-0199 ext. 2"
  extension   | "Ext"        | "0199"
  unheaded    | ""           | "555 0199"
}

test "whatever columns a sheet has, it's imported or refused with no number sent to a warden" {
  (third, fourth) = (Column.all[each(0..Column.all.size)], Column.all[each(0..Column.all.size)])

  // With no heading, nothing shows whether bare digits are a phone's or a department's.
  has_headings = third is :extension | :cost_center or each(true, false)
  headings: Text = if has_headings { "Name,Floor,{third.heading},{fourth.heading}\n" } else { "" }
  play(() => {
    (officer, ann) = (five_person_office(), invited("ann"))
    rows: Text = "{headings}Flo,Ground,{third.cell},{fourth.cell}"
    reply = officer.post_call(Server.staff_import.add_rows(rows))
    start_drill(officer)
    for person in current_roll(ann).people {
      expect not "{person.name} {person.department} {person.phone}".contains("0199")
    }

    if third is :department or (third is :cost_center and has_headings) {
      expect occupant(ann, "Flo").department == third.cell
      expect occupant(officer, "Flo").phone == fourth.cell
    } else {
      expect reply.contains("Nobody was added.")
    }
  })
}

test "a sheet that has listed people on another floor or in another department is refused"
    with test_tabs {
  play(() => {
    officer = two_person_office()
    before = officer.send(Server.employees.list())
    tab = officer.open_tab("/staff")
    tab.click("Import")
    tab.type("Rows", "ada, Ground, Sales\nBen, Ground, Accounts\nCy, First, Sales")
    tab.click("Add them")
    expect officer.send(Server.employees.list()) == before
    expect tab.is_visible(
      "Already listed with another floor or department: Ada (First, Sales), Ben (Ground, Post). If they've moved, edit them under Staff. If they're two people, include both rows. Nobody was added."
    )
  })
}

test "a namesake is added beside the listed person's row, and later sheets needn't have both" {
  play(() => {
    officer = two_person_office()
    for rows in ["Ada, First, Sales\nAda, Ground, Sales", "Ada, Ground, Sales\nCy, First, Sales"] {
      expect officer.send(Server.staff_import.add_rows(rows))
        == Added { added: 1, already_listed: 1 }
    }

    expect officer.send(Server.employees.list()).map(it => it.details.name)
      == ["Ada", "Ben", "Ada", "Cy"]
  })
}

// With so few choices, rows often share a name.
data Row { is_ada: Bool, is_upstairs: Bool, is_in_sales: Bool }
type Rows = List<Row> where 1 <= it.size <= 5

fn Row.cells(self) -> List<Text> {
  var written: List<Text> = [
    if @is_ada { "Ada Li" } else { "Ben" },
    if @is_upstairs { "First" } else { "Ground" },
  ]
  if @is_in_sales { written.push("Sales") }
  written
}

fn Row.label(self) -> Text { "{@cells()[0]} ({@cells()[1..].join(", ")})" }

fn once_each(rows: [Row]) -> List<Row> {
  var kept = List<Row>()
  for row in rows {
    if not kept.has(row) { kept.push(row) }
  }

  kept
}

test "a listed person only gains a namesake from a sheet that has their own row too" (
  older: Rows,
  newer: Rows,
) {
  (listed, sheet) = (once_each(older), once_each(newer))
  newcomers = sheet.filter(it => not listed.has(it))
  unclear =
    listed.filter(row => not sheet.has(row) and newcomers.any(it => it.is_ada == row.is_ada))
  play(() => {
    officer = signed_in("admin")
    for level, name in ["Ground", "First"] { _ = add_floor(officer, name, level) }
    _ = officer.send(
      Server.staff_import.add_rows(listed.map(it => it.cells().join(",")).join("\n"))
    )

    respelled = sheet.map(it => it.cells().join(",")).join("\n").upper_ascii().replace(" ", "  ")
    reply = officer.post_call(Server.staff_import.add_rows(respelled))
    expect (reply.status() == 200) == unclear.is_empty()
    expect listed.filter(it => reply.contains(it.label())) == unclear
    added = if unclear.is_empty() { newcomers.size } else { 0 }
    expect officer.send(Server.employees.list()).size == listed.size + added
  })
}

test "a sheet with ditto marks is refused at the first one's line, even in a column that isn't read"
    with test_tabs {
  play(() => {
    officer = signed_in("admin")
    _ = add_floor(officer, "Ground", 0)
    tab = officer.open_tab("/staff")
    tab.click("Import")
    ditto = each(`"`, `Sales||"`)
    rows: Text = """
      Name|Floor|Department
      Ada|Ground|Sales
      Ben|Ground|{ditto}
      Cy|Ground|{ditto}
      Dee|Ground|Legal
      """
    tab.type("Rows", rows.replace("|", "\t"))
    tab.click("Add them")
    expect officer.send(Server.employees.list()).is_empty()
    expect tab.has_text(css("dialog"), "Line 3: ") and tab.has_text(css("dialog"), "quote marks")

    tab.type("Rows", `"Okafor, Ben",Ground,"Sales, North"`)
    tab.click("Add them")
    expect cells(tab, "tbody td") == ["Okafor, Ben", "Sales, North", "Ground"]
  })
}

// What's typed in a cell, and whether that leaves it open at the end of its line.
table Typed     | text: Str          | runs_on: Bool {
  nothing       | ""                 | false
  word          | "Sales"            | false
  quoted_comma  | `"Sales, North"`   | false
  quoted_quote  | `"5"" disks"`      | false
  ditto         | `"`                | true
  two_lines     | "\"Sales\nNorth\"" | true
  old_mac_lines | "\"Sales\rNorth\"" | true
}

// A line has these in one of the columns after the floor. A heading can only be the first line.
type Start = person | person_called_name | blank
data Line { start: Start, column: Int where 2 <= it <= 5, typed: Typed }
type Lines = List<Line> where 1 <= it.size <= 5

test "a sheet gives everyone who is in it, or is refused where a cell first runs on" (
  sheet: Lines,
  heading: Typed?,
) {
  var db = State {}
  db.floors.insert("ground", SavedFloor { name: "Ground", level: 0 })
  var lines = List<Text>(), names = List<Text>(), first_run_on: Int? = none
  if heading is some(typed) {
    lines.push("Name|Floor|Department|{typed.text}")
    if typed.runs_on { first_run_on = 1 }
  }

  for i, line in sheet {
    if line.start is :blank {
      lines.push(if line.typed.runs_on { line.typed.text } else { "" })
    } else {
      name: Text = if line.start is :person or names.has("Name") { "Person {i}" } else { "Name" }
      names.push(name)
      lines.push("{name}|Ground{"|".repeat(line.column - 1)}{line.typed.text}")
    }

    if line.typed.runs_on and first_run_on is none { first_run_on = lines.size }
  }

  text = lines.join(each("\n", "\r\n")).replace("|", each("\t", ";"))
  if first_run_on is some(number) {
    expect read_rows(db, text) fails e
      and e.message.starts_with("Line {number}: ")
      and e.message.contains("quote marks")
  } else if not names.is_empty() {
    expect read_rows(db, text).map(it => Text(it.name)) == names
  }
}
