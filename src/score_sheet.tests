// How the score sheet is laid out. These need a layout, so they run in Chromium.
import test_tabs { BoundingBox, BrowserTab, css, open_blank_tab }
import server/scenarios { becomes_true, wait }
import ./account { joined }
import ./helpers { add_field, add_rated_field, add_variety, start_trial }
import ./main { play }

with scenarios, test_tabs

// Measured from the top of the page, so that scrolling makes no difference.
fn button_places(tab: BrowserTab) -> List<BoundingBox> {
  page = tab.bounding_box(css("html"))
  tab.bounding_boxes(css(".scale label")).map(box => BoundingBox { ..box, y: box.y - page.y })
}

// Text that has wrapped is at least twice as tall as its letters, which are 15 pixels.
fn are_on_one_line(tab: BrowserTab, selector: Str) -> Bool {
  tab.bounding_boxes(css(selector)).all(box => box.height < 30.0)
}

test "a sheet reads across on a phone on its side, and taps without a signal move no button" {
  set_time_limit(3m)
  play(() => {
    (trial, ann) = (start_trial(), joined("ann"))
    for name in ["Maris Piper", "Orla", "Pink Fir Apple", "Sarpo Mira"] {
      _ = add_variety(trial, name)
    }

    tab = ann.open_tab("/")
    for width in [320, 390, 895, 896, 915, 932, 960, 1024, 1280] {
      address = trial.address("fields/{add_field(trial, ann, "Field {width}")}")
      tab.resize(width, 412)
      tab.visit(address)
      expect are_on_one_line(tab, ".variety > *") and not tab.overflows_horizontally(css("html"))

      at_first = button_places(tab)
      tab.set_network(:offline)
      for tap in ["Cara 3", "Desiree 3", "Orla 8"] {
        tab.click(tap)
        expect button_places(tab) == at_first
      }

      wait(10s)
      expect tab.count(css(".not-saved")) == 3 and button_places(tab) == at_first
      tab.set_network(:ok)
      expect becomes_true(20s, () => tab.count(css(".not-saved")) == 0)
      expect button_places(tab) == at_first
    }
  })
}

test "an adviser can read a sheet's names on a phone on its side" {
  play(() => {
    trial = start_trial()
    _ = add_variety(trial, "Pink Fir Apple")
    tab = trial.adviser.open_tab(trial.address("fields/{add_field(trial, joined("ann"), "Top")}"))
    tab.resize(915, 412)
    expect are_on_one_line(tab, ".variety > *")
  })
}

// ## At any width

// Taking every width would need two minutes for each look at the sheet.
const widths = List.filled_by(46, step => 320 + 24 * step)

test "at any width, no word of 15 letters is split, whoever reads the sheet" {
  set_time_limit(5m)
  play(() => {
    (trial, ann) = (start_trial(), joined("ann"))
    id = add_rated_field(trial, ann, "Top", [("W".repeat(15), 9)])
    for reader in [ann, copy trial.adviser] {
      tab = reader.open_tab(trial.address("fields/{id}"))
      crushed_at = widths.filter(width => {
        tab.resize(width, 412)
        not are_on_one_line(tab, ".variety > *") or tab.overflows_horizontally(css("html"))
      })

      expect crushed_at == []
    }
  })
}

// Between them, these make the field hard, kind and not counted, and give the longest description
// and a clearing that waits.
const rounds: List<List<Text>> = [
  ["Cara 1", "Desiree 2", "Pink Fir Apple 9"],
  ["Cara 9", "Desiree 9", "Clear Pink Fir Apple"],
  ["Clear Cara"],
]

test "at any width, no tap moves a button, and nor does saving it" {
  set_time_limit(5m)
  play(() => {
    (trial, ann) = (start_trial(), joined("ann"))
    for name in ["Pink Fir Apple", "Red Duke of York ".repeat(3), "Sarpo Mira"] {
      _ = add_variety(trial, name)
    }

    ann.open_tab("/").close()
    tab = open_blank_tab(browser: "ann")
    if each(true, false) { tab.add_touch_screen() }
    tab.visit(trial.address("fields/{add_field(trial, ann, "Top")}"))
    at_first = Map.of(widths, width => (width, places_at(tab, width)))

    tab.set_network(:offline)
    for taps in rounds {
      for tap in taps { tab.click(tap) }
      expect widths.filter(width => places_at(tab, width) != at_first[width]) == []
      tab.set_storage_full(true)  // so that the later rounds bring a warning too
    }

    tab.set_network(:ok)
    expect becomes_true(20s, () => tab.count(css(".not-saved")) == 0)
    expect widths.filter(width => places_at(tab, width) != at_first[width]) == []
  })
}

fn places_at(tab: BrowserTab, width: Int) -> List<BoundingBox> {
  tab.resize(width, 412)
  button_places(tab)
}
