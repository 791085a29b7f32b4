// Wherever a name has to be unique, two that look alike on the page are the same name.
import calls { Edit }
import test_tabs { css }
import server/scenarios
import ../share/names { key }
import ../share/trial { Name, Plan, Year }
import ./account { joined }
import ./fields
import ./helpers {
  add_field, add_variety, call_formerly, closed, headline, names_shown, open_year, potatoes,
  start_trial, three_growers,
}
import ./main { play }
import ./records
import ./seasons
import ./varieties

with scenarios

// What can be typed or pasted between two words, and is drawn as one space.
table Gap  | text: Str {
  space    | " "
  doubled  | "  "
  tab      | "\t"
  broken   | "\r\n"
  no_break | "\u{a0}"
  padded   | " \u{200b} "
}

// What can be anywhere in a name, and isn't drawn at all.
table Unseen  | text: Str {
  nothing     | ""
  zero_width  | "\u{200b}"
  soft_hyphen | "\u{ad}"
  direction   | "\u{200e}"
  joiner      | "\u{2060}"
  mark        | "\u{feff}"
}

table Apostrophe | text: Str {
  straight       | "'"
  opening        | "‘"
  closing        | "’"
  letter         | "ʼ"
}

// One way to write "Belle d'Hélène".
data Spelling {
  lead: Gap?,
  gap: Gap,
  apostrophe: Apostrophe,
  inside: Unseen,
  end: Unseen,
  is_loud: Bool,
  is_split: Bool,
}

fn Spelling.written(self) -> Name {
  first = if @is_loud { "BELLE" } else { "Belle" }
  accented = if @is_split { "e{@inside.text}\u{301}" } else { "é{@inside.text}" }
  second = "d{@apostrophe.text}H{accented}lène"
  Name.of("{@lead?.text else ""}{first}{@gap.text}{second}{@end.text}")
    else panic("it's short enough")
}

test "all the ways to write a name have one key" (one: Spelling, other: Spelling) {
  expect key(one.written()) == key(other.written())
}

test "no form takes a name that looks like one that's taken" (taken: Spelling, again: Spelling) {
  set_time_limit(2m)
  play(() => {
    (name, twin) = (taken.written(), again.written())
    (trial, source) = (start_trial(), start_trial(Plan { crop: name, year: 2027 }))
    (adviser, ann) = (copy trial.adviser, joined("ann"))
    (_, _) = (add_variety(trial, name), add_field(trial, ann, name))
    _ = add_variety(source, twin)
    expect adviser.send(Server.varieties.copy_list(trial.id, source.id)) == 0

    twin_plan = Plan { crop: twin, year: 2027 }
    (orla, top) = (add_variety(trial, "Orla"), add_field(trial, ann, "Top"))
    to_variety = Edit.of(varieties.Details { name: "Orla" }, varieties.Details { name: twin })
    to_field = Edit.of(fields.Details { name: "Top" }, fields.Details { name: twin })
    replies = [
      adviser.post_call(Server.seasons.start(twin_plan, "Cara", "Desiree")),
      adviser.post_call(Server.seasons.change(trial.id, Edit.of(potatoes, twin_plan))),
      adviser.post_call(Server.varieties.add(trial.id, varieties.Details { name: twin })),
      adviser.post_call(Server.varieties.change(trial.id, orla, to_variety)),
      ann.post_call(Server.fields.add(trial.id, fields.Details { name: twin })),
      ann.post_call(Server.fields.change(trial.id, top, to_field)),
    ]
    expect replies.all(reply => reply.contains("already"))
    expect adviser.send(Server.seasons.start(Plan { crop: "Oats", year: 2027 }, name, twin)) fails e
      and e.message == "Choose two different standards."
  })
}

test "a record matches crops, standards and varieties that look alike" (
  earlier: Spelling,
  later: Spelling,
) {
  set_time_limit(2m)
  play(() => {
    ann = [joined("ann")]
    for (year, name) in [(Year(2025), earlier.written()), (Year(2026), later.written())] {
      _ = closed(open_year(year, ann, [5], variety: name, crop: name))
      _ = closed(open_year(year, ann, [], standards: ("Cara", name)))
    }

    outlines = ann[0].send(Server.records.list())
    expect outlines.map(it => it.years) == [[2026, 2025], [2026, 2025]]
    pooled = ann[0].send(Server.records.one(outlines[0].id, none, none)).totals.varieties
    expect pooled.map(it => (it.name, it.by_season.size)) == [(Text(later.written()), 2)]
  })
}

test "a former name is compared as it looks, with its variety's own and with earlier ones" (
  listed: Spelling,
  former: Spelling,
) {
  set_time_limit(2m)
  play(() => {
    ann = [joined("ann")]
    earlier = open_year(2025, ann, [5], variety: listed.written())
    expect call_formerly(earlier, listed.written(), former.written()) fails e
      and e.message == "A former name has to differ from its name."
    _ = closed(earlier)

    later = open_year(2026, ann, [5], formerly: former.written())
    pooled = ann[0].send(Server.records.one(closed(later).id, none, none)).totals.varieties
    expect pooled.map(it => (it.name, it.by_season.size)) == [("Orla", 2)]
  })
}

test "a variety's page opens by any way to write its present name or its former one" (
  listed: Spelling,
  typed: Spelling,
  is_former: Bool,
) with test_tabs {
  set_time_limit(2m)
  play(() => {
    ann = [joined("ann")]
    (former, present): (Name, Name) = if is_former {
      (listed.written(), "Orla")
    } else {
      ("T18", listed.written())
    }

    _ = closed(open_year(2025, ann, [5], variety: former))
    later = open_year(2026, ann, [4], variety: present, formerly: former)
    address = closed(later).address("record/variety?name={typed.written().percent_encode()}")
    expect ann[0].open_tab(address).texts(css("td .hard div"))
      == ["+1.0, ahead in 1 of 1", "+2.0, ahead in 1 of 1"]
  })
}

// A record's links hold keys, which have to lead where the names do.
test "a key is its own key" (name: Text) { expect key(key(name)) == key(name) }

test "names that look different are different" {
  play(() => {
    trial = start_trial()
    different = ["Belle Hélène", "BelleHélène", "Belle-Hélène", "Belle Helene", "Belle Hélène 2"]
    for name in different { _ = add_variety(trial, name) }
    expect trial.adviser.send(Server.varieties.list(trial.id)).size == 7
  })
}

test "a stray space doesn't get a variety listed twice" {
  play(() => {
    trial = start_trial()
    _ = add_variety(trial, "Maris Piper")
    expect add_variety(trial, "Maris  Piper") fails e
      and e.message == "Maris Piper is already on the list."
  })
}

// ## Apostrophes
// Some phones type an apostrophe as ’, and that's the same name.

test "only the four apostrophes count as one, and other punctuation is kept apart" {
  marks = ["'", "", "`", "´", "′", "‛", "‚", "ʻ", "＇", "\"", "“", "”", "-", "–", ".", ","]
  expect Set.of(marks.map(mark => key("Kerr{mark}s Pink"))).size == marks.size
}

// The capital of ŉ is the two letters ʼN.
expect key("ŉ") == key("ʼN")

test "a variety is one in its record, whichever apostrophe each season typed" with test_tabs {
  play(() => {
    growers = three_growers()
    earlier = closed(open_year(2025, growers, [5, 4, 4], variety: "Sharpe's Express"))
    later = closed(open_year(2026, growers, [4, 4, 3], variety: "Sharpe’s Express"))
    tab = growers[0].open_tab(later.address("record"))
    expect names_shown(tab) == ["Sharpe’s Express"]
    expect headline(tab) == ["Proven", "+1.0", "ahead in 5 of 6"]

    tab.visit(earlier.address("results"))
    expect names_shown(tab) == ["Sharpe's Express"]
    expect headline(tab) == ["Dependable", "+1.3", "ahead in 3 of 3"]
  })
}

test "a standard's apostrophe leaves no season out, and can't put it on a list twice"
    with test_tabs {
  play(() => {
    growers = three_growers()
    straight: (Name, Name) = ("Cara", "Kerr's Pink")
    _ = closed(open_year(2025, growers, [5, 4, 4], standards: straight))
    later = closed(open_year(2026, growers, [4, 4, 3], standards: ("Cara", "Kerr’s Pink")))
    expect growers[0].send(Server.records.list()).map(it => it.years) == [[2026, 2025]]
    tab = growers[0].open_tab(later.address("record"))
    expect tab.count(css(".left-out")) == 0 and names_shown(tab) == ["Orla"]
    expect headline(tab) == ["Proven", "+1.0", "ahead in 5 of 6"]

    trial = open_year(2027, growers, [], standards: straight)
    expect add_variety(trial, "Kerr‘s Pink") fails e
      and e.message == "Kerr's Pink is already on the list."
    _ = add_variety(trial, "Kerrs Pink")
  })
}
