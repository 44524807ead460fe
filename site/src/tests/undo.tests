// Clear, Line avenues and Start over, with the Undo that each offers, and Redo.
import json
import test_tabs { BrowserTab, css, role, wait }
import ../city/bridges { Bridge }
import ../page/draft { Draft }
import ./helpers/edits { Change, make }
import ./helpers/on_map { click_corner, click_on, remove_and_put_back }
import ./helpers/reading { fleets, saved_plan, settings_of }
import ./helpers/setup { open_page, opening_plan, save_plan }

with test_tabs

test "starting over brings back the opening plan" {
  tab = open_page()
  opening = settings_of(tab).shown
  for change in [
    Change.vans(2), :seats(1), :detour(0), :floor(4), :toggle_point(3), :toggle_street(3),
  ] {
    make(tab, change)
  }

  tab.click("Start over")
  tab.reload()
  expect settings_of(tab).shown == opening
}

// ## Undo

test "meeting points that a button swept away can be had back" {
  tab = open_page()
  make(tab, :toggle_point(3))
  before = settings_of(tab)
  tab.click(each("Clear", "Line avenues"))
  expect not tab.is_visible("7 meeting points")
  tab.click("Undo")
  expect tab.is_visible("7 meeting points") and settings_of(tab) == before
}

test "the floor is kept after a reload, Start over resets it, and Undo restores it" {
  set_time_limit(720s)
  tab = open_page()
  tab.type("Every area gets", "90")
  tab.reload()
  expect tab.value("Every area gets") == "90"
  tab.click("Start over")
  wait(2s)
  expect tab.value("Every area gets") == "0" and fleets(tab) == ["47", "36", "29"]

  tab.click("Undo")
  expect fleets(tab) == ["…", "…", "…"]
  wait(2s)
  expect tab.value("Every area gets") == "90" and fleets(tab) == ["52", "45", "35"]
  expect tab.is_visible("Your meeting points save 10 vans.") and tab.is_visible("Try 35")
  expect tab.is_visible(
    "Fewest vans that serve 90% of requests, and 90% in every area, over five evenings together"
  )
}

// The button that tries a fleet isn't there yet, and it only moves a slider.
test "every button in the panel leaves the planner's work alone, or can be undone" {
  set_time_limit(720s)
  tab = open_page()
  make(tab, :toggle_point(3))
  make(tab, :toggle_street(3))
  before = saved_plan(tab)
  var undone = 0
  for label in tab.texts(css(".panel button")) {
    tab.click(label)
    if saved_plan(tab) != before {
      tab.click("Undo")
      undone += 1
    }

    expect saved_plan(tab) == before
    tab.reload()
  }

  expect undone == 3
}

test "after two sweeps, the first one's Undo still has the planner's own points" {
  tab = open_page()
  make(tab, :toggle_point(3))
  tab.click("Clear")
  tab.click("Line avenues")
  tab.press("f8")  // This goes to the newer Undo.
  tab.press("enter")
  expect tab.is_visible("0 meeting points")
  tab.click("Undo")
  expect tab.is_visible("7 meeting points")
}

test "a button that would change nothing, or only the order of the points, offers no Undo" {
  opening = opening_plan()
  (plan, button) = each(
    (none, "Start over"),
    (some(Draft { ..opening, points: opening.points.reversed() }), "Start over"),
    (some(Draft { ..opening, points: [] }), "Clear"),
  )

  tab = open_page(plan: plan)
  before = settings_of(tab)
  tab.click(button)
  expect not tab.is_visible("Undo") and settings_of(tab) == before

  for _ in 0..2 { tab.click("Line avenues") }
  expect tab.count(role(:button, "Undo")) == 1
}

test "Undo is offered for ten seconds" {
  set_time_limit(720s)
  tab = open_page()
  tab.click("Clear")
  wait(9s)
  expect tab.is_visible("Undo")
  wait(2s)
  expect not tab.is_visible("Undo") and tab.is_visible("0 meeting points")
}

test "Undo is withdrawn once another tab has changed the plan" {
  (first, second) = (open_page(), open_page())
  make(first, :vans(2))
  first.click(each("Clear", "Start over"))
  expect first.is_visible("Undo")
  make(second, :toggle_street(3))
  wait(250ms)
  expect not first.is_visible("Undo") and first.is_visible("1 closed street")
}

// ## Redo

const discarded = "Undo also discarded your later changes."

test "an Undo of Start over that discards later changes says so, and Redo brings them back" {
  set_time_limit(720s)
  tab = open_page(gpu: :not_drawing, is_paused: true)
  tab.type("Seats", "4")
  tab.click("Close streets")
  click_on(tab, Bridge.middle.at)
  expect saved_plan(tab).closed == [Bridge.middle.street]
  tab.click("Start over")
  tab.type("Seats", "2")
  tab.click("Meeting points")
  click_corner(tab, 134)
  tab.click("Undo")
  expect tab.is_visible(discarded)
  expect settings_of(tab).shown
    == "30, 4, 50%, 4 min, 450 an hour, 0%, 6 meeting points, 1 closed street"

  tab.click("Redo")
  redone = "30, 2, 50%, 4 min, 450 an hour, 0%, 7 meeting points, 0 closed streets"
  expect settings_of(tab).shown == redone and tab.count(css(".toast")) == 0
  tab.reload()
  expect settings_of(tab).shown == redone and saved_plan(tab).points.has(134)
}

test "an Undo of Clear offers new points back, but offers nothing for a slider that it leaves" {
  set_time_limit(720s)
  (tab, six) = (open_page(gpu: :not_drawing, is_paused: true), opening_plan().points)
  tab.click("Clear")
  for corner in [134, 311] { click_corner(tab, corner) }
  tab.click("Undo")
  expect saved_plan(tab).points == six
  tab.click("Redo")
  expect saved_plan(tab).points == [134, 311]

  tab.click("Start over")
  tab.reload()
  tab.click("Clear")
  tab.type("Seats", "2")
  tab.click("Undo")
  expect not tab.is_visible("Redo")
  expect settings_of(tab).shown
    == "30, 2, 50%, 4 min, 450 an hour, 0%, 6 meeting points, 0 closed streets"
}

test "changes that were taken back, or that Undo leaves as they are, get no Redo" {
  set_time_limit(720s)
  tab = open_page(gpu: :not_drawing, is_paused: true)
  tab.click("Line avenues")
  remove_and_put_back(tab, 69)
  tab.click("Undo")
  expect tab.is_visible("6 meeting points") and not tab.is_visible("Redo")

  tab.type("Seats", "4")
  click_corner(tab, 134)
  tab.click("Start over")
  tab.type("Seats", "4")
  tab.click("Undo")
  expect not tab.is_visible("Redo")
  expect settings_of(tab).shown
    == "30, 4, 50%, 4 min, 450 an hour, 0%, 7 meeting points, 0 closed streets"
}

fn discard_a_change(tab: BrowserTab) {
  tab.type("Seats", "4")
  tab.click("Start over")
  tab.type("Seats", "2")
  tab.press("f8")  // A pointer that rests on a notice would keep it there.
  tab.press("enter")
  expect tab.is_visible("Redo")
}

test "Redo is offered for ten seconds" {
  set_time_limit(720s)
  tab = open_page()
  discard_a_change(tab)
  wait(9900ms)
  expect tab.is_visible("Redo")
  wait(200ms)
  expect not tab.is_visible("Redo") and tab.value("Seats") == "4"
}

test "any further change, in this tab or another, withdraws Redo for good" {
  tab = open_page()
  discard_a_change(tab)
  changer = if each(true, false) { tab } else { open_page() }
  make(changer, each(Change.vans(2), :floor(1), :toggle_point(3), :toggle_street(3), :clear))
  expect not tab.is_visible("Redo")
  changer.type("Vans", "30")
  expect not tab.is_visible("Redo")
}

// A tab that's frozen doesn't hear of another's changes.
test "neither Undo nor Redo loses a change that this tab never heard of" {
  (tab, opening) = (open_page(), opening_plan())
  [first, second] =
    [134, 311].map(corner => Draft { ..opening, points: [corner] }) else panic("there are two")
  tab.click("Clear")
  save_plan(tab, first, is_heard: false)
  tab.click("Undo")
  expect saved_plan(tab) == opening
  is_changed_again = each(false, true)
  if is_changed_again { save_plan(tab, second, is_heard: false) }

  tab.click("Redo")
  expect saved_plan(tab) == if is_changed_again { second } else { first }
}

// ## An account of Undo and Redo that shares nothing with page/sweep.stet

// `undo` picks one of the Undos that are on offer, of which the newest comes first.
type Move = change(Change) | start_over | undo(u8) | redo

type Moves = List<Move> where it.size <= 8

// The plan before and after a button that offered Undo.
data Offer { before: Draft, after: Draft, is_whole_plan: Bool }

// Each slider is one part of a plan. So are its points, and so are its closures.
fn parts_of(plan: Draft) -> List<Text> {
  sorted = Draft { ..plan, points: plan.points.sorted(), closed: plan.closed.sorted() }
  json.encode(sorted).split_text(`,"`).list().map(part => Text(part))
}

fn press_undo(tab: BrowserTab, number: Size) {
  is_undo = tab.texts(css(".toast button:not(.toast-dismiss)")).map(label => label == "Undo")
  place = List.filled_by(is_undo.size, n => n).filter(n => is_undo[n])[number]
  tab.click(css(".toast:nth-child({place + 1}) button", text: "Undo"))
}

// Every Undo that's left is pressed at the end.
test "whatever the planner does, Redo is on offer just while it would bring back a lost change" (
  moves: Moves,
) {
  set_time_limit(720s)
  tab = open_page()
  var offers = List<Offer>(), lost: Draft? = none
  for move in [Move.change(:seats(3)), :start_over] + moves + List.filled(9, Move.undo(0)) {
    was = saved_plan(tab)
    var is_discarding = false
    match move {
      :change(change) => make(tab, change)
      :start_over => tab.click("Start over")
      :undo(pick) => {
        if offers.is_empty() { continue }
        number = Int(pick) % offers.size
        offer = offers.remove(number)
        press_undo(tab, number)
        wanted = if offer.is_whole_plan {
          offer.before
        } else {
          Draft { ..was, points: offer.before.points }
        }

        expect saved_plan(tab) == wanted
        (swept, edited, undone) = (parts_of(offer.after), parts_of(was), parts_of(wanted))
        is_discarding = any n in 0..edited.size { swept[n] != edited[n] and edited[n] != undone[n] }
      }
      :redo => {
        wanted = lost else continue
        tab.click("Redo")
        expect saved_plan(tab) == wanted
      }
    }

    if parts_of(saved_plan(tab)) != parts_of(was) {
      lost = if is_discarding { was } else { none }
      if move is :start_over | :change(:clear | :line_avenues) {
        offers.insert(0, Offer {
          before: was,
          after: saved_plan(tab),
          is_whole_plan: move is :start_over,
        })
      }
    }

    expect tab.count(role(:button, "Undo")) == offers.size
    expect tab.count(role(:button, "Redo")) == if lost is none { 0 } else { 1 }
  }
}
