// How a test reads back what the page shows, and what it has saved.
import json
import test_tabs { BrowserTab, css }
import ../../page/draft { Draft }
import ./setup { opening_plan }

// ## The plan

// `shown` is what the panel says of the plan, `knobs` has where each slider stands, and `saved` is
// the text that the browser keeps.
pub data Settings { shown: Text, knobs: List<Text>, saved: Text? }

pub fn settings_of(tab: BrowserTab) -> Settings {
  Settings {
    shown: tab.texts(css(".sliders output, .presets span")).join(", "),
    knobs: tab.texts(css(".sliders label span")).map(slider => tab.value(slider)),
    saved: tab.stored(:local, "draft"),
  }
}

pub fn saved_plan(tab: BrowserTab) -> Draft {
  json.decode<Draft>(tab.stored(:local, "draft") else return opening_plan())
}

// ## The answers

pub fn fleets(tab: BrowserTab) -> List<Text> { tab.texts(css(".estimate strong")) }

pub fn costs(tab: BrowserTab) -> List<Text> { tab.texts(css(".cost")) }

// Each of the open report's lines, with a bar between its cells.
pub fn report_lines(tab: BrowserTab) -> List<Text> {
  tab.texts(css("dialog tbody td")).chunks(5).map(cells => cells.join("|"))
}

pub fn report_column(tab: BrowserTab, column: Size) -> List<Text> {
  tab.texts(css("dialog tbody td")).chunks(5).map(cells => cells[column])
}

// The key to the marks only shows while this is on.
pub const switch = "Who's turned away"

pub fn key_to_marks(tab: BrowserTab) -> Text { tab.texts(css(".key .diamond")).join("") }

// ## The map's own evening

// The figures of the last half hour, and the clock.
pub fn evening_of(tab: BrowserTab) -> List<Text> { tab.texts(css(".figures dd, time")) }
