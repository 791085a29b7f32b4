import test_tabs { css }
import server/scenarios
import ./account { joined }
import ./helpers {
  add_counted_field, add_variety, close_trial, closed, open_year, proven_orla, three_growers,
}
import ./main { play }

with scenarios, test_tabs

test "three growers of one name are three growers" {
  play(() => {
    growers = ["ann", "bo", "cy"].map(account => joined(account, called: "Ann"))
    tab = growers[0].open_tab(proven_orla(growers)[1].address("record"))
    expect tab.texts(css(".verdict")) == ["Proven"] and tab.texts(css(".stats dd"))[3] == "3"
  })
}

test "a field is hard or kind by its own season's line, and an unrated variety is there too" {
  play(() => {
    ann = [joined("ann")]
    earlier = open_year(2025, ann, [7], standards_rated: (5, 5), hard_below: 6)
    _ = add_variety(earlier, "Piper")
    close_trial(earlier)
    tab = ann[0].open_tab(
      closed(open_year(2026, ann, [4], standards_rated: (5, 5))).address("record")
    )
    expect tab.texts(css(".stats dd")) == ["1", "1", "0", "1"]
    expect tab.texts(css(".name")) == ["Orla", "Piper"]
    expect tab.texts(css(".hard .bar b")) == ["+2.0"] and tab.texts(css(".kind .bar b")) == ["−1.0"]
    expect tab.texts(css(".lack")) == ["Lacks 2 hard fields.", "Lacks 3 hard fields."]
  })
}

test "proven comes before dependable, and a name is spelled as the latest chosen season has it" {
  play(() => {
    growers = three_growers()
    earlier = open_year(2025, growers, [5, 4, 4], variety: "ORLA")
    for grower in growers { _ = add_counted_field(earlier, grower, [("Sarpo", 9)]) }
    close_trial(earlier)
    tab = growers[0].open_tab(closed(open_year(2026, growers, [4, 4, 3])).address("record"))
    expect tab.texts(css(".verdict")) == ["Proven", "Dependable"]
    expect tab.texts(css(".name")) == ["Orla", "Sarpo"]
    tab.type("Last year", "2025")
    expect tab.texts(css(".name")) == ["Sarpo", "ORLA"]
  })
}
