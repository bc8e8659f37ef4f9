// Two dishes that have given the same answers mustn't differ in anything else that a player sees.
import test_tabs { BrowserTab, TestColor, css, wait }
import ./art/layout
import ./art/point { Point, along_points }
import ./art/tangle
import ./canvas { Canvas }
import ./diner { advice, headline, open_page }
import ./rules/dishes { noodles_of_dish_116, noodles_of_dish_7 }
import ./rules/samples { paired }

with test_tabs

// Both are open at once, in browsers of their own, so that their shows keep in step.
data Twins { tabs: List<BrowserTab>, spots: List<Point> }

fn Twins.new() -> Twins {
  tabs = [7, 116].map(number => open_page("/?dish={number}", browser: "dish {number}"))
  Twins { tabs, spots: telling_spots() }
}

// Where either dish's noodles would lie, each end's stub and tag, and a grid over all the rest.
fn telling_spots() -> List<Point> {
  var spots = List<Point>()
  for noodle in paired(noodles_of_dish_7).pairs() + paired(noodles_of_dish_116).pairs() {
    route = tangle.route(noodle, 16)
    for i in 1..8 { spots.push(along_points(route, F64(i) / 8.0)) }
  }

  for end in 0..16 {
    spots.push(along_points(layout.stub(end, 16), 0.4))
    spots.push(layout.tag_at(end, 16) + Point { x: -24.0 })
  }

  spots + List.filled_by(110, i => Point { x: F64(i % 11) + 0.5, y: F64(i / 11) + 0.5 } * 100.0)
}

fn Twins.both(self, steps: fn(BrowserTab)) {
  for tab in @tabs { steps(tab) }
}

fn Twins.colors(self, tab: BrowserTab) -> List<TestColor> {
  canvas = Canvas(tab)
  @spots.map(spot => canvas.color_at(spot))
}

// Takes the same steps in both, and compares them while the fork or the slate is in view.
fn Twins.check(self, steps: fn(BrowserTab)) {
  @both(steps)
  wait(1s)
  expect @tabs[0].screen() == @tabs[1].screen()
  expect @colors(@tabs[0]) == @colors(@tabs[1])
}

test "dishes that give the same answers look alike through their tests, hints and a reload" {
  set_time_limit(180s)
  twins = Twins()
  twins.check(_ => {})

  // Each of these guesses is wrong of just one dish, which no test here can show.
  twins.both(tab => {
    for pair in ["1-11", "1-6", "5-12"] { tab.click(diner.square(pair)) }
  })

  for join in ["", "5-11", "5-12", "2-4"] { twins.check(tab => diner.ask(tab, join)) }
  twins.check(tab => tab.click("Hint"))
  expect advice(twins.tabs[0]).starts_with("No noodle is certain yet.")

  // One of the dishes has this noodle, and the other doesn't.
  twins.check(tab => tab.click("Pin 5–12"))
  twins.check(tab => tab.click(css("li:last-child .entry")))
  twins.check(tab => tab.reload())
}

test "dishes that give the same answers look alike after wrong namings, until one is solved" {
  set_time_limit(180s)
  twins = Twins()
  twins.both(tab => diner.ask(tab, ""))
  twins.both(tab => diner.ask(tab, "5-12"))

  // These pairs are a swap away from dish 7's noodles, and nowhere near the other's.
  twins.check(tab => diner.name(tab, "{noodles_of_dish_7} 1-2"))
  expect headline(twins.tabs[0]) == "No. Test 2 rules that out"
  twins.both(tab => tab.click("Back to the dish"))
  twins.check(tab => diner.name(tab, "1-3"))
  expect headline(twins.tabs[0]) == "No. But it could have been"
  twins.check(tab => tab.click("Hint"))

  // This shows that the dishes really differ, and that the spots would have seen it.
  diner.name(twins.tabs[0], noodles_of_dish_7)
  diner.name(twins.tabs[1], noodles_of_dish_116)
  wait(1s)
  twins.both(tab => expect headline(tab) == "Bravo! Solved in 4 turns")
  expect twins.colors(twins.tabs[0]) != twins.colors(twins.tabs[1])
}
