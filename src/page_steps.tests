// What the scenes do in a tab, and read from it.
import test_tabs { BrowserTab, css, open_blank_tab, wait }
import ./account { sign_in_by_form }

// Rome is an hour ahead of UTC in winter, and two in summer.
pub fn open_in_rome(name: Str, path: Str) -> BrowserTab {
  tab = open_blank_tab()
  tab.set_time_zone("Europe/Rome")
  tab.visit(path)
  sign_in_by_form(tab, name, "a-password")
  tab
}

// The texts in a column of the table, counting from 1.
pub fn column(tab: BrowserTab, number: Int) -> List<Text> {
  tab.texts(css("tbody tr > :nth-child({number})"))
}

pub fn line_states(tab: BrowserTab) -> List<Text> { tab.texts(css(".line .status")) }

pub fn tick(tab: BrowserTab, labels: [Str]) {
  for label in labels { tab.click("Select {label}") }
}

// ## Forms
// These fill one in, and leave the test to save it.

pub fn enter_check(tab: BrowserTab, moisture: Str, sampled_at: Str? = none) {
  tab.click("Log check on Short goods")
  tab.type("Moisture (%)", moisture)
  if sampled_at is some(typed) { tab.type("Sampled at", typed) }
}

pub fn enter_stop(tab: BrowserTab, began: Str, ended: Str) {
  tab.click("Log stop on Short goods")
  tab.type("Stopped at", began)
  tab.type("Restarted at", ended)
}

pub fn enter_invitation(tab: BrowserTab, name: Str, email: Str) {
  tab.type("Their name", name)
  tab.type("Their email", email)
}

// The server saves the entry, but the page never hears, though its other calls get through.
pub fn press_unanswered(tab: BrowserTab, button: Str) {
  tab.set_network(:lost_reply(100))
  tab.click(button)
  wait(1m)
  tab.set_network(:ok)
  expect tab.has_text(css("form"), "may or may not have been saved")
}

// ## The question that a form may ask before it saves

pub const question = "[role=alertdialog]"

// What it says, which is nothing if none is open.
pub fn asked(tab: BrowserTab) -> List<Text> { tab.texts(css("{question} p")) }

pub fn cancel_question(tab: BrowserTab) { tab.click(css("{question} button", text: "Cancel")) }
