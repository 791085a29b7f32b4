// How the score sheet is laid out. These need a layout, so they run in Chromium.
import test_tabs { BoundingBox, BrowserTab, css }
import server/scenarios { becomes_true, wait }
import ./account { joined }
import ./fields { add_field }
import ./main { play }
import ./seasons { start_trial }
import ./varieties { add_variety }

with scenarios, test_tabs

// Measured from the top of the page, so that scrolling makes no difference.
fn button_places(tab: BrowserTab) -> List<BoundingBox> {
  page = tab.bounding_box(css("html"))
  tab.bounding_boxes(css(".scale label")).map(box => BoundingBox { ..box, y: box.y - page.y })
}

// Text that has wrapped is at least twice as tall as its letters, which are 15 pixels.
fn are_on_one_line(tab: BrowserTab, selector: Str) -> Bool {
  tab.bounding_boxes(css(selector)).all(box => box.height < 30.0)
}

test "a sheet reads across on a phone on its side, and taps without a signal move no button" {
  set_time_limit(3m)
  play(() => {
    (trial, ann) = (start_trial(), joined("ann"))
    for name in ["Maris Piper", "Orla", "Pink Fir Apple", "Sarpo Mira"] {
      _ = add_variety(trial, name)
    }

    tab = ann.open_tab("/")
    for width in [320, 390, 895, 896, 915, 932, 960, 1024, 1280] {
      address = trial.address("fields/{add_field(trial, ann, "Field {width}")}")
      tab.resize(width, 412)
      tab.visit(address)
      expect are_on_one_line(tab, ".variety > *") and not tab.overflows_horizontally(css("html"))

      at_first = button_places(tab)
      tab.set_network(:offline)
      for tap in ["Cara 3", "Desiree 3", "Orla 8"] {
        tab.click(tap)
        expect button_places(tab) == at_first
      }

      wait(10s)
      expect tab.count(css(".not-saved")) == 3 and button_places(tab) == at_first
      tab.set_network(:ok)
      expect becomes_true(20s, () => tab.count(css(".not-saved")) == 0)
      expect button_places(tab) == at_first
    }
  })
}

test "an adviser can read a sheet's names on a phone on its side" {
  play(() => {
    trial = start_trial()
    _ = add_variety(trial, "Pink Fir Apple")
    tab = trial.adviser.open_tab(trial.address("fields/{add_field(trial, joined("ann"), "Top")}"))
    tab.resize(915, 412)
    expect are_on_one_line(tab, ".variety > *")
  })
}
