// The two spreadsheets that the page offers.
import csv
import test_tabs { css }
import server/scenarios
import ./account { joined }
import ./helpers {
  add_counted_field, add_rated_field, add_variety, close_trial, closed, downloaded, open_year,
  orla_from_one_grower, rated_county, start_trial,
}
import ./main { play }

with scenarios, test_tabs

test "an adviser downloads every rating, and no name runs as a formula" {
  play(() => {
    (trial, ann) = (start_trial(), joined("ann"))
    _ = add_rated_field(trial, ann, "Top", [("Orla", 6), ("Cara", 2), ("Desiree", 3)])
    _ = add_rated_field(trial, ann, "Bank", [("Desiree", 8)])
    _ = add_rated_field(trial, ann, "=1+1", [])
    tab = trial.adviser.open_tab(trial.address("all-fields"))
    tab.click("Download all ratings")
    spreadsheet = tab.downloads()[0].text()
    expect spreadsheet.lines()[0].ends_with("Grower,Email,Field,Soil,Note,Judged,Cara,Desiree,Orla")
    expect spreadsheet.lines()[1]
      == `"ann","ann@example.com","Top","Soil not noted","","Hard field","2","3","6"`
    expect spreadsheet.lines()[2]
      == `"ann","ann@example.com","Bank","Soil not noted","","Not counted","","8",""`
    expect spreadsheet.lines()[3].contains("'=1+1")
  })
}

test "the spreadsheet has the page's varieties in its order, and no name runs as a formula" {
  play(() => {
    county = rated_county()
    _ = add_variety(county.trial, "=1+1")
    close_trial(county.trial)
    _ = closed(open_year(2028, [copy county.ann], [4]))
    tab = county.bo.open_tab(county.trial.address("record"))
    expect tab.texts(css(".name")) == ["Orla", "Sarpo", "Piper", "Pink", "=1+1"]
    rows = downloaded(tab)
    expect rows[0].ends_with(
      "Variety,Verdict,Years,Hard fields,Ahead in hard fields,Lead in hard fields,Kind fields,Ahead in kind fields,Lead in kind fields"
    )
    expect rows[1..5] == [
      "Orla,Dependable,2027 to 2028,3,3,2.3,1,0,0.0",
      "Sarpo,Dependable,2027 to 2028,3,3,1.7,3,0,-0.5",
      "Piper,Needs a good year,2027 to 2028,4,0,-1.0,3,3,1.5",
      "Pink,No better than the standards,2027 to 2028,3,0,-0.7,3,0,-0.8",
    ]
    expect rows.size == 6 and rows[5].contains("'=1+1")
  })
}

test "each file is named for what it holds, and begins with exactly one byte order mark" {
  play(() => {
    ann = [joined("ann")]
    _ = closed(open_year(2025, ann, [5], variety: "Belle Hélène"))
    trial = closed(open_year(2026, ann, [4], variety: "Belle Hélène"))
    tab = trial.adviser.open_tab(trial.address("all-fields"))
    tab.click("Download all ratings")
    tab.visit(trial.address("record"))
    tab.click("Download these years")
    files = tab.downloads()
    expect files.map(file => file.name)
      == ["Potatoes 2026.csv", "Potatoes across the years, 2025 to 2026.csv"]
    expect files[0].text().starts_with("\u{feff}Grower,")
    expect files[0].text().lines()[0].ends_with(",Belle Hélène")
    expect files[1].text().starts_with("\u{feff}Variety,")
    expect csv.rows(files[1].text(), ',')[1..]
      == [["Belle Hélène", "Too few fields to say", "2025 to 2026", "2", "2", "1.5", "0", "0", ""]]
  })
}

test "with only the standards listed, a record still counts fields, and its file has just headings" {
  play(() => {
    (trial, ann) = (open_year(2026, [], []), joined("ann"))
    _ = add_counted_field(trial, ann, [])
    close_trial(trial)
    tab = ann.open_tab("/")
    for section in ["results", "record"] {
      tab.visit(trial.address(section))
      expect tab.texts(css(".stats dd")) == ["1", "0", "0", "1"]
      expect tab.is_visible("Only the standards are listed, so there's nothing to compare.")
    }

    rows = downloaded(tab)
    expect rows.size == 1 and rows[0].ends_with("Lead in kind fields")
    expect tab.downloads()[0].name == "Potatoes across the years, 2026.csv"
  })
}

test "a field that's been set aside says so, and still has its ratings" {
  play(() => {
    trial = orla_from_one_grower()
    tab = trial.adviser.open_tab(trial.address("all-fields"))
    tab.click("Download all ratings")
    rows = csv.rows(tab.downloads()[0].text(), ',')
    expect rows.filter(row => row[0] == "bo").map(row => row[5..].join(",")) == ["Set aside,3,3,9"]
  })
}
