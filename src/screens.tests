// What has to be true of every screen and dialog. These need a layout, so they run in Chromium.
import test_tabs { BrowserTab, css }
import server/scenarios
import ./account { joined }
import ./main { play }
import ./seasons { start_trial }

with scenarios, test_tabs

fn click_beside_dialog(tab: BrowserTab) {
  tab.point_at(css("dialog"), -10.0, -10.0)
  tab.pointer_down()
  tab.pointer_up()
}

test "a stray tap beside the form for a new field doesn't lose its note" {
  play(() => {
    trial = start_trial()
    tab = joined("ann").open_tab(trial.address("my-fields"))
    tab.click("Add a field")
    tab.type("How the season went", "Flooded in May")
    click_beside_dialog(tab)
    expect tab.value("How the season went") == "Flooded in May"
  })
}
