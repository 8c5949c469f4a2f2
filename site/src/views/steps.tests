// Steps that the page's tests share.
import test_tabs { BrowserTab, css, open_tab }

pub fn open_editor() -> BrowserTab {
  tab = open_tab("/")
  tab.click("Edit the yard")
  tab
}

pub fn enter(tab: BrowserTab, field: Str, text: Str) {
  tab.type(field, text)
  tab.press("enter")
}

// The summary of the move card, or else why there's none.
pub fn answer(tab: BrowserTab) -> Text {
  tab.click("Plan a move")
  text = tab.texts(css(".summary, .no-route p")).join("")
  tab.click("Edit the yard")
  text
}
