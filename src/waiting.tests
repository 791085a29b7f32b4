// Ratings that are tapped without a signal, from the grower's page to the server.
import test_tabs { BrowserTab, css }
import server/scenarios { TestClient, becomes_true, wait }
import ./account { joined }
import ./fields { add_rated_field }
import ./main { play }
import ./seasons { Trial, start_trial }
import ./varieties { add_variety }

with scenarios, test_tabs

// Ann's field Top, where Cara is saved as 2 and Sarpo as 5.
data Top { trial: Trial, ann: TestClient, id: Text }

fn Top.new() -> Top {
  (trial, ann) = (start_trial(), joined("ann"))
  _ = add_variety(trial, "Orla")
  id = add_rated_field(trial, ann, "Top", [("Cara", 2), ("Sarpo", 5)])
  Top { trial, ann, id }
}

fn Top.address(self) -> Text { @trial.address("fields/{@id}") }

// What an adviser sees for Cara, Desiree, Orla and Sarpo, with 0 for a blank.
fn Top.saved(self) -> List<Int> {
  ratings = @trial.adviser.send(Server.fields.one(@trial.id, @id)).ratings
  listed = @trial.adviser.send(Server.varieties.list(@trial.id))
  listed.map(variety => if ratings.get(variety.id) is some(rating) { Int(rating) } else { 0 })
}

const varieties_on_sheet: [Str] = ["Cara", "Desiree", "Orla", "Sarpo"]

// The same, as a sheet shows it.
fn shown(tab: BrowserTab) -> List<Int> {
  scores = [1, 2, 3, 4, 5, 6, 7, 8, 9]
  varieties_on_sheet.map(
    name => scores.first_where(score => tab.is_checked("{name} {score}")) else 0
  )
}

fn count_marks(tab: BrowserTab) -> Int { tab.count(css(".variety *", text: "Not saved yet")) }

test "ratings that are tapped without a signal stay on the sheet, and are saved when it's back" {
  play(() => {
    top = Top()
    tab = top.ann.open_tab(top.address())
    tab.set_network(:offline)
    for tap in ["Cara 3", "Desiree 4", "Orla 7", "Orla 6", "Clear Sarpo"] { tab.click(tap) }
    wait(10m)
    expect shown(tab) == [3, 4, 6, 0] and count_marks(tab) == 4
    expect top.saved() == [2, 0, 0, 5]

    tab.set_network(:ok)
    expect becomes_true(5s, () => count_marks(tab) == 0)
    expect shown(tab) == [3, 4, 6, 0] and top.saved() == [3, 4, 6, 0]
  })
}
