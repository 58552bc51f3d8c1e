// Whatever becomes of a list, the next decision's dialog accounts for each pallet that was ticked.
import random
import test_tabs { BrowserTab, css, wait }
import server/scenarios { move_clock }
import /share/pallet_label { TypedLabel }
import ./factory { Factory, at, factory_with_failure, good, open_factory, wet }
import ./main { play }
import ./page_steps { column, tick }
import ./pallets
import ./checks

with scenarios, test_tabs

// ## Lost ticks

test "the Ship dialog names a ticked pallet that a hold has taken off the list" {
  play(() => {
    plant = factory_with_failure()
    tab = plant.olga.open_tab("/pallets?status=clear")
    tick(tab, ["A", "D"])
    _ = plant.log_check("04:30", wet)
    wait(5s)
    tab.click("Ship")
    expect tab.texts(css("dialog .alert"))
      == ["Left out: D has left this list since it was ticked."]

    // A pallet that leaves by the person's own decision isn't named in their next one.
    tab.click("Ship A")
    _ = plant.log_pallet("E", "02:00", "03:00")
    wait(5s)
    tick(tab, ["E"])
    tab.click("Ship")
    expect tab.texts(css("dialog .alert")) == []
  })
}

fn search(tab: BrowserTab, words: Str) {
  tab.type("Label or product", words)
  wait(2s)
}

test "the Ship dialog names a pallet that was ticked before a search" {
  play(() => {
    plant = open_factory()
    _ = (plant.log_pallet("X-1", "03:00", "04:00"), plant.log_pallet("X-2", "04:00", "05:00"))
    tab = plant.olga.open_tab("/pallets")
    (first, second, fate) = each(
      ("X-1", "X-2", "has left this list since it was ticked"),
      ("", "X-", "lost its tick when this list changed"),
    )

    search(tab, first)
    tick(tab, ["X-1"])
    search(tab, second)
    tick(tab, ["X-2"])
    tab.click(css(".selection button"))
    expect tab.texts(css("dialog .alert"))[0] == "Left out: X-1 {fate}."
  })
}

type Departure = pushed_off_the_page | page_turned | shipped | scrapped | held | unticked

test "a dialog accounts for every pallet that was ticked and not unticked" {
  set_time_limit(2m)
  play(() => {
    plant = open_factory()
    _ = plant.log_check("00:30", good)
    for minute in 1..=26 {
      _ = plant.log_pallet("P{minute}", "02:{minute.zero_pad(2)}", "03:{minute.zero_pad(2)}")
    }

    tab = plant.olga.open_tab("/pallets?status=clear")
    tick(tab, ["P2"])  // the last on the first page
    departure = Departure.all[each(0..Departure.all.size)]
    match departure {
      :pushed_off_the_page => _ = plant.log_pallet("NEW", "04:00", "05:00")
      :page_turned => tab.click("Next page")
      :shipped => plant.ship(["P2"])
      :scrapped => plant.scrap(["P2"])
      :held => _ = (plant.log_check("00:03", good), plant.log_check("00:00", wet))
      :unticked => tick(tab, ["P2"])
    }

    wait(5s)
    tick(tab, [if departure is :page_turned { "P1" } else { "P9" }])
    tab.click("Ship")
    expect tab.has_text(css("dialog"), "P2") == (departure is not :unticked)
  })
}

// Check 1 holds the pallets P-10 to P-36. P-37 to P-39 are clear, on another line.
fn stocked_factory() -> Factory {
  plant = open_factory()
  plant.add_long_goods()
  _ = plant.log_check("01:00", wet)
  for n in 10..40 {
    _ = plant.log_pallet("P-{n}", "04:{n}", "04:{n + 1}", line: if n < 37 { 1 } else { 2 })
  }

  plant
}

// Makes one change to the list, if the screen has a control for it.
fn change_list(tab: BrowserTab, edit rng: random.Rng) {
  has_search = tab.count("Label or product") > 0
  has_pages = tab.count("Rows per page") > 0
  match rng.below(7) {
    0 | 1 if has_search => tab.type("Label or product", ["", "P-", "P-1", "P-3"][rng.below(4)])
    2 if has_search => {
      tab.click(css("button[aria-label^='Filter by Line']"))
      tab.click(css("label", text: ["Short goods", "Long goods"][rng.below(2)]))
      tab.press("escape")
    }
    3 if has_search => tab.click(css("[role=tab]:nth-child({[1, 2, 4][rng.below(3)]})"))
    4 if has_pages => tab.type("Rows per page", ["10", "25"][rng.below(2)])
    5 if has_pages and not tab.is_disabled("Next page") => tab.click("Next page")
    else => tab.click(["Pallet", "Packed"][rng.below(2)])
  }

  wait(2s)
}

// `meant` has the pallets that the person has ticked, and hasn't unticked.
fn toggle(tab: BrowserTab, label: Str, edit meant: Set<Text>) {
  tab.click("Select {label}")
  if tab.is_checked("Select {label}") { meant.add(label) } else { _ = meant.swap_remove(label) }
}

fn named_in_dialog(tab: BrowserTab) -> List<Text> {
  tab.click(css(".selection button:last-of-type"))
  words = tab.texts(css("dialog")).join(" ")
  tab.click("Cancel")
  List.filled_by(30, i => "P-{10 + i}").filter(label => words.contains(label))
}

test "a dialog names just the pallets that were ticked, however the list was changed" {
  set_time_limit(3m)
  play(() => {
    (path, seed) = each(("/pallets", 1), ("/pallets", 2), ("/pallets", 3), ("/failures/1", 4))
    tab = stocked_factory().quinn.open_tab(path)
    var rng = random.new(u32(seed)), meant = Set<Text>()
    for _ in 0..30 {
      change_list(tab, edit rng)
      labels = column(tab, 2).filter(label => label.starts_with("P-"))
      if labels.is_empty() { continue }
      for _ in 0..rng.below(4) {
        toggle(tab, labels[rng.below(min(2, labels.size))], edit meant)
      }

      if tab.count(css(".selection button")) == 0 { continue }
      expect named_in_dialog(tab) == meant.keys().sorted()
    }
  })
}

// ## "Tick them"

// Check 2 holds P1 to P32, which were packed for 15 minutes each from 12:00. It's 21:00.
fn evening_factory() -> Factory {
  plant = open_factory(travel_minutes: 240)
  move_clock(12h)
  _ = (plant.log_check("08:00", good), plant.log_check("09:00", wet))
  for i, label in numbered(1, 32) {
    began = at("12:00") + 15m * i
    typed = TypedLabel.of(label) else never
    _ = plant.olga.send(Server.pallets.log(1, typed, "Penne", began, began + 15m))
  }

  plant
}

fn numbered(first: Int, last: Int) -> List<Text> {
  List.filled_by(last + 1 - first, i => "P{first + i}")
}

// The ticked pallets on every page, as a decision's dialog lists them.
fn ticked(tab: BrowserTab) -> List<Text> {
  if tab.count(css(".selection button")) == 0 { return [] }
  tab.click(css(".selection button.primary"))
  labels = tab.texts(css(".chosen strong"))
  tab.click("Cancel")
  labels
}

test "Tick them ticks pallets that are on another page, and only those are released" {
  play(() => {
    plant = evening_factory()
    _ = plant.log_check("15:00", good)
    tab = plant.quinn.open_tab("/failures/2")
    tab.click("Tick them")
    expect ticked(tab) == numbered(29, 32)
    tab.click("Release 4")
    tab.type("Reason", "Packed after the period")
    tab.click("Release 4 pallets")
    expect plant.holds(numbered(1, 28)).all(it => it == [2])
    expect plant.holds(numbered(29, 32)).all(it => it.is_empty())
  })
}

test "pressing Tick them again on another page gives the same ticks" {
  play(() => {
    plant = evening_factory()
    _ = plant.log_check("13:00", good)
    tab = plant.quinn.open_tab("/failures/2")
    tab.click("Tick them")
    expect ticked(tab) == numbered(21, 32)
    tab.click("Next page")
    tab.click("Tick them")
    expect ticked(tab) == numbered(21, 32)
    expect column(tab, 2) == numbered(26, 32) and tab.count(css("tbody input:checked")) == 7
  })
}

test "Tick them ticks just the pallets that it counts, whatever was done to the table" {
  set_time_limit(3m)
  play(() => {
    var rng = random.new(u32(each(1..=4)))
    plant = evening_factory()

    // Late passes leave the first and the last pallets outside, and one of those is scrapped.
    (first_inside, last_inside) = (2 + rng.below(3), 5 + rng.below(27))
    for pass in [at("08:00") + 15m * (first_inside - 1), at("08:00") + 15m * last_inside] {
      _ = plant.olga.send(Server.checks.log(1, good, pass, ""))
    }

    var outside = numbered(1, first_inside - 1) + numbered(last_inside + 1, 32)
    plant.scrap([outside.remove(rng.below(outside.size))])

    tab = plant.quinn.open_tab("/failures/2")
    for _ in 0..8 {
      change_list(tab, edit rng)
      shown = column(tab, 2)
      tab.click("Select {shown[rng.below(shown.size)]}")
      tab.click("Tick them")
      expect tab.has_text(css(".alert"), "has left {outside.size} held pallet")
      expect tab.is_visible("{outside.size} ticked") and ticked(tab).sorted() == outside.sorted()

      // The table stays as it was, and shows its share of the ticks.
      expect column(tab, 2) == shown
      expect shown.all(label => tab.is_checked("Select {label}") == outside.has(label))
    }
  })
}
