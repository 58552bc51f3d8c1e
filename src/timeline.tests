import test_tabs { BrowserTab, css, wait }
import time
import server/scenarios
import ./busy_day { busy_day }
import ./factory { at, factory_with_failure, good, open_factory, wet }
import ./main { play }
import ./page_steps { open_in_rome }

with scenarios, test_tabs

// Where each element is, in minutes after midnight, on a board that shows 21:00 to 11:00.
fn drawn_minutes(tab: BrowserTab, selector: Str) -> List<(Int, Int)> {
  plot = tab.bounding_box(css(".plot"))
  tab.bounding_boxes(css(selector)).map(box => {
    (
      minutes_at((box.x - plot.x) / plot.width),
      minutes_at((box.x + box.width - plot.x) / plot.width),
    )
  })
}

// To the nearest five minutes, which is a few pixels.
fn minutes_at(fraction: F64) -> Int { (fraction * 168.0).round().to_int_clamped(0, 168) * 5 - 180 }

test "the period and the pallets are drawn at their times" {
  play(() => {
    plant = factory_with_failure()
    _ = (
      plant.log_check("03:30", wet),
      plant.log_check("08:00", 12.00),
      plant.log_check("08:30", wet),
    )
    tab = plant.quinn.open_tab("/")
    expect drawn_minutes(tab, ".checks-lane .shade") == [(120, 240), (480, 660)]
    expect drawn_minutes(tab, ".packing-lane .shade") == [(240, 360), (600, 660)]
    expect drawn_minutes(tab, ".plot .block") == [(180, 240), (240, 300), (300, 360), (360, 420)]
    expect drawn_minutes(tab, ".dot.failed").map(((left, right)) => (left + right) / 2)
      == [180, 210, 510]
    expect drawn_minutes(tab, ".ribbons polygon")[0] == (120, 360)
    expect drawn_minutes(tab, ".future") == [(540, 660)]
  })
}

test "the stops are drawn at their times, and so is the period that they move" {
  play(() => {
    plant = factory_with_failure()
    _ = (plant.log_stop("01:00", "01:30"), plant.void_stop(1, "01:30"))
    _ = (plant.log_stop("02:30", "03:30"), plant.log_stop("08:00", none))
    tab = plant.quinn.open_tab("/")
    expect drawn_minutes(tab, ".plot .stop") == [(150, 210), (480, 540)]
    expect drawn_minutes(tab, ".packing-lane .shade") == [(300, 360)]
    expect tab.is_visible("Stopped from Mar 1, 8:00 AM on")

    tab.visit("/{each("failures/2", "pallets/B")}")
    expect tab.count(css("a.stop")) == 1 and tab.is_visible("Stopped Mar 1, 2:30 AM – 3:30 AM")
    expect tab.is_visible("At risk from check 2. Packed Mar 1, 5:00 AM – 6:00 AM")
  })
}

test "each pallet on the timeline shows its status, and a voided check isn't drawn" {
  play(() => {
    plant = factory_with_failure()
    plant.scrap(["C"])
    _ = plant.void_check(plant.log_check("08:00", 12.00))
    tab = plant.quinn.open_tab("/")
    expect tab.texts(css("a.block[data-status=on_hold]:not(.outside)")) == ["B"]
    expect tab.texts(css("a.block[data-status=clear]")) == ["A", "D"]
    expect tab.is_visible("C, Scrapped. Penne, Mar 1, 5:00 AM – 6:00 AM")
    expect tab.is_visible("Check 2 failed at 13.10%, Mar 1, 3:00 AM")
      and tab.count(css(".dot")) == 3

    _ = plant.void_check(2)
    wait(5s)
    expect tab.texts(css("a.block.outside")) == ["B"] and tab.count(css("a.shade")) == 0
  })
}

test "the timelines go back in time, and move on by themselves" {
  play(() => {
    tab = factory_with_failure().quinn.open_tab("/")
    shown = css(".window-controls p")
    tab.click("6 h")
    expect tab.texts(shown) == ["Mar 1, 3:00 AM – 11:00 AM"]
    tab.click("Earlier")
    expect tab.texts(shown) == ["Feb 28, 9:00 PM – Mar 1, 5:00 AM"]
    expect tab.texts(css("a.block")) == ["A", "B"]
    tab.click("Later")
    wait(150s)
    expect tab.texts(shown) == ["Mar 1, 3:02 AM – 11:02 AM"]
  })
}

test "the timelines stop at the furthest time that they can show" {
  play(() => {
    tab = open_factory().olga.open_tab("/?back=999980")
    tab.click("Earlier")
    expect tab.address() == "/?back=999992" and tab.is_disabled("Earlier")
  })
}

test "a period is drawn at packing even if its checks were made before the timeline starts" {
  play(() => {
    plant = open_factory()
    _ = (plant.log_check("01:00", good), plant.log_check("01:30", wet))
    _ = (plant.log_check("02:00", good), plant.log_check("02:30", good))
    tab = plant.olga.open_tab("/?span=six_hours")
    expect tab.count(css("a.shade")) == 1
    expect tab.is_visible("At risk from check 2. Packed Mar 1, 3:00 AM – 4:00 AM")
  })
}

test "a busy board fits a phone" {
  play(() => {
    tab = busy_day().olga.open_tab("/")
    tab.resize(390, 800)
    expect not tab.overflows_horizontally(css("html"))
  })
}

test "the axis keeps its dates and round times after the clocks change" {
  play(() => {
    _ = open_factory()
    (now, marks) = each(
      ("2027-11-02T02:50:00+01:00", "12:00 PM, Oct 31, 12:00 PM, Nov 1, 12:00 PM, Nov 2"),
      ("2027-03-30T02:50:00+02:00", "12:00 PM, Mar 28, 12:00 PM, Mar 29, 12:00 PM, Mar 30"),
    )

    wait((time.parse(now) else never) - at("09:00"))
    tab = open_in_rome("olga", "/")
    tab.click("3 days")
    expect tab.texts(css(".tick span")).join(", ") == marks
  })
}

test "a phone shows every other mark's label, and the dates are among them" {
  play(() => {
    (back, dates) = each((3, "Feb 27, Feb 28, Mar 1"), (15, "Feb 26, Feb 27, Feb 28"))
    tab = open_factory().olga.open_tab("/?span=three_days&back={back}")
    tab.resize(390, 800)
    expect tab.texts(css(".tick span")).join(", ") == dates
  })
}
