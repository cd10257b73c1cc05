// Reading and working the parts of the page that several scenes use.
import test_tabs { BrowserTab, css }

// ## The tally and the bar

// What's already granted, what's new, the two together, and the free share.
pub fn sum_on(tab: BrowserTab) -> List<Text> { tab.texts(css(".sum dd")) }

// Where the large bar draws the one passage that this selects.
pub fn drawn_at(tab: BrowserTab, selector: Str) -> Text { style_of(tab, ".bar.large {selector}") }

pub fn style_of(tab: BrowserTab, selector: Str) -> Text {
  style = tab.attribute(css(selector), "style") else panic("it has no style")
  style.replace(" ", "").replace(";", " ").trim()
}

// ## Granting a batch

pub fn confirm_batch(tab: BrowserTab) {
  tab.click("Grant ticked")
  tab.click("Grant permission")
}

// Goes to the desk, and grants every request that can be ticked.
pub fn tick_all(tab: BrowserTab) {
  tab.visit("/")
  tab.click("Tick all")
  confirm_batch(tab)
}

pub fn reports(tab: BrowserTab) -> List<Text> { tab.texts(css(".report h2")) }

// Whose each request is, and why it was left.
pub fn left_on(tab: BrowserTab) -> List<Text> { tab.texts(css(".report li small, .report li p")) }
