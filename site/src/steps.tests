// What a person does on the page, for the page tests to share.
import test_tabs { BrowserTab, open_tab, role }

pub fn add_nut(tab: BrowserTab, name: Str) {
  tab.type("Nuts whose size you know", name)
  tab.click(role(:option, name))
}

pub fn open_with(tools: [Str], nuts: [Str] = []) -> BrowserTab {
  tab = open_tab("/")
  for tool in tools { tab.click(tool) }
  for nut in nuts { add_nut(tab, nut) }
  tab.press("escape")
  tab.click("Start measuring")
  tab
}
