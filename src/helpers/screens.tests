// Steps and questions for the screens of a check and of a shipment.
import test_tabs { BrowserTab, css }

pub fn type_line(tab: BrowserTab, number: Int, name: Str, region: Str) {
  tab.type("Name {number}", name)
  tab.type("Region {number}", region)
}

pub fn verdict(tab: BrowserTab) -> Text { tab.texts(css(".verdict h2")).join("") }
pub fn offered(tab: BrowserTab) -> List<Text> { tab.texts(css(".offered .latin")) }

// Leaves the tab on the shipment's page, which has to agree with the list.
pub fn is_flagged(tab: BrowserTab, reference: Str = "GH-1") -> Bool {
  tab.visit("/shipments")
  row = tab.texts(css("tbody tr")).first_where(it => it.contains(reference)) else panic("no row")
  is_in_list = row.contains("Changed")
  tab.click(reference)
  expect tab.is_visible(css(".changed")) == is_in_list
  expect tab.count(css(".changed")) == Int(is_in_list)
  is_in_list
}
