// Follows the example in README.md, so change the two together.
import test_tabs { css, open_tab }
import server/scenarios
import ./account { sign_in_by_form }
import ./main { play }

table Example | called: Str | cara: Int | desiree: Int | orla: Int | judged: Str {
  top         | "Top"       | 3         | 3            | 5         | "Hard field"
  bank        | "Bank"      | 2         | 4            | 5         | "Hard field"
  marsh       | "Marsh"     | 4         | 4            | 5         | "Hard field"
  home        | "Home"      | 7         | 7            | 6         | "Kind field"
}

test "a newcomer gets from signing in to a first verdict" with scenarios, test_tabs {
  play(() => {
    tab = open_tab("/")
    sign_in_by_form(tab, "admin", "a-password")
    tab.click("Start a season")
    tab.type("Crop", "Potatoes")
    tab.type("Year", "2027")
    tab.type("First standard", "Cara")
    tab.type("Second standard", "Desiree")
    tab.click("Start the season")
    tab.type("Variety", "Orla")
    tab.click("Add to the list")

    tab.click("My fields")
    for field in Example.all {
      tab.click("Add a field")
      tab.type("Field name", field.called)
      tab.click("Add and rate it")
      tab.click("Cara {field.cara}")
      tab.click("Desiree {field.desiree}")
      tab.click("Orla {field.orla}")
      expect tab.is_visible(field.judged)
      tab.click("Potatoes 2027")
    }

    tab.click("Results")
    expect tab.texts(css(".stats dd")) == ["3", "1", "0", "1"]
    expect tab.texts(css(".verdict, .name")) == ["Dependable", "Orla"]
    expect tab.texts(css(".bar b, .evidence, .times-ahead")) == [
      "+1.7", "5.0 against 3.3 in 3 fields", "ahead in 3 of 3",
      "−1.0", "6.0 against 7.0 in 1 field", "ahead in 0 of 1",
    ]
  })
}
