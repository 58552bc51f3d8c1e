// Times are shown on every screen, so these look at whole screens.
import test_tabs { css, wait }
import server/scenarios
import ./account { signed_in }
import ./factory { factory_with_failure }
import ./main { play }

with scenarios, test_tabs

// How often the screen names the day on which the rows were saved, with and without its year.
fn mentions(screen: Str) -> (Int, Int) {
  with_year = screen.split_text("Mar 1, 2027").list().size - 1
  (with_year, screen.split_text("Mar 1").list().size - 1 - with_year)
}

test "every screen gives a date's year once that year is over, and not before" {
  play(() => {
    plant = factory_with_failure()
    _ = plant.void_check(plant.log_check("03:30", 13.10))
    path = each("/", "/pallets", "/pallets/B", "/checks", "/failures/2", "/failures/4")
    tab = plant.quinn.open_tab(path)
    expect mentions(tab.screen()) is (0, 1..)
    tab.close()

    wait(24h * 310)
    expect mentions(signed_in("quinn").open_tab(path).screen()) is (1.., 0)
  })
}

test "a screen that's left open over New Year starts to give the old year" {
  play(() => {
    _ = factory_with_failure()
    wait(24h * 305 + 14h + 55m)
    tab = signed_in("quinn").open_tab("/pallets/A")
    expect tab.texts(css(".history .muted")) == ["Mar 1, 9:00 AM"]
    wait(7m)
    expect tab.texts(css(".history .muted")) == ["Mar 1, 2027, 9:00 AM"]
  })
}
