import test_tabs { css }
import server/scenarios { anonymous }
import ./account { joined, signed_in }
import ./main { play }

with scenarios

test "an adviser starts seasons, and growers see them with the latest first" with test_tabs {
  play(() => {
    tab = signed_in("admin").open_tab("/")
    expect tab.is_visible("No seasons yet")
    for (crop, year) in [("Oats", "2026"), ("Potatoes", "2027"), ("barley", "2027")] {
      tab.visit("/")
      tab.click("Start a season")
      tab.type("Crop", crop)
      tab.type("Year", year)
      tab.click("Start the season")
    }

    titles = joined("ann").open_tab("/").texts(css(".season h3"))
    expect titles == ["barley 2027", "Potatoes 2027", "Oats 2026"]
  })
}

test "a grower or a visitor can't start a season" with test_tabs {
  play(() => {
    (ann, starting) = (joined("ann"), Server.seasons.start(Plan { crop: "Oats", year: 2027 }))
    expect not ann.open_tab("/").is_visible("Start a season")
    expect ann.send(starting) fails e and e.message == "Only an adviser can do that."
    expect anonymous().send(starting) fails e and e.kind is :signed_out
  })
}
