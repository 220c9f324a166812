// Where each reason hangs in the web, and how the threads run between them. A reason always has
// the same place, so the same reasons give the same picture in any order.
import math { tau }
import ./argument { Objection }
import ./reasons { Reason, objections, question_of }

pub const width = 1080.0
pub const height = 540.0
pub const card_width = 120.0
pub const card_height = 52.0

pub data Point { x: F64, y: F64 }

pub fn Point.new(x: F64, y: F64) -> Point { Point { x, y } }

pub fn Point.text(self) -> Text { "{@x.to_fixed(1)},{@y.to_fixed(1)}" }

fn Point.moved(self, across: F64, down: F64) -> Point { Point(@x + across, @y + down) }

// The foot of the weathervane, from which the whole web hangs.
const hub = Point(width / 2.0, 0.0)

// A reason hangs one row below the one that it's raised against, but the circle of gossip makes a
// triangle. Both answers to a question hang where its face did, since she never holds the two
// together.
pub fn row(reason: Reason) -> Int {
  above = question_of(reason).raised_against else return 0
  if reason == :irene_muddled { row(above) } else { row(above) + 1 }
}

table column(reason: Reason) -> F64 {
  :engaged or :bia_wrong or :lobo_jilted    => -3.5
  :in_love                                  => -3.0
  :irene_helps or :nobody_else or :irene_muddled => -2.5
  :papa_needs_me                            => -1.8
  :hands_fine or :irene_moving or :courting => -1.5
  :boats_need_me or :papa_covers or :tremor or :tablets => -0.5
  :tablets_dear                             => -0.1
  :good_wage or :high_rent or :cottage or :married_men => 0.42
  :signed                                   => 0.96
  :closing or :reprieve or :minister_gone   => 1.5
  :real_work                                => 1.8
  :not_good_enough or :barograph or :papa_helped or :only_polished => 2.5
  :see_the_world                            => 3.0
  :running_away or :always_wanted or :mamas_dream or :atlas => 3.5
  else                                      => column(question_of(reason))
}

// The middle of a reason's card. The rows sag as silk does, and a gap parts staying from going.
pub fn place(reason: Reason) -> Point {
  across = from_middle(column(reason))
  hub.moved(across, 108.0 + F64(row(reason)) * 99.0 - across * across / 5500.0)
}

fn from_middle(columns: F64) -> F64 { columns * 130.0 + columns.sign() * 14.0 }

// A cubic Bézier curve.
pub data Thread { start: Point, leaving: Point, arriving: Point, end: Point }

pub fn Thread.path(self) -> Text {
  "M{@start.text()} C{@leaving.text()} {@arriving.text()} {@end.text()}"
}

pub fn Thread.arrowhead(self) -> Text {
  (dx, dy) = (@arriving.x - @end.x, @arriving.y - @end.y)
  (x, y) = (dx / dx.hypot(dy), dy / dx.hypot(dy))
  base = @end.moved(11.0 * x, 11.0 * y)
  "{@end.text()} {base.moved(5.0 * y, -5.0 * x).text()} {base.moved(-5.0 * y, 5.0 * x).text()}"
}

// The thread by which a motive pulls on the weathervane.
pub fn tether(motive: Reason) -> Thread {
  end = place(motive).moved(0.0, -card_height / 2.0)
  Thread {
    start: hub,
    leaving: hub.moved((end.x - hub.x) * 0.3, end.y * 0.55),
    arriving: end.moved(0.0, -58.0),
    end,
  }
}

type Route =
  // These two join neighboring rows, and the second is for reasons that object to each other.
  | direct
  | half_circle
  // This stays in one row, and ends `aside` to the right of its target's middle.
  | slung_below(aside: F64)
  // This goes two rows up, between these two cards of the row that it crosses.
  | between(left: Reason, right: Reason)
  // These two go further, and each is drawn to fit the one objection that takes it.
  | down_the_middle
  | up_beside_the_column

// An objection needs a row here unless its cards are in neighboring rows of the web. If its thread
// misses its card, or passes behind another, layout.tests says so.
table route(from: Reason, to: Reason) -> Route {
  // The circle of gossip is a triangle, and this is its base.
  :irene_muddled    | :lobo_jilted   => :slung_below(0.0)
  // Another arrow already comes to the middle of the card on Bia's gossip.
  :given_word       | :bia_wrong     => :slung_below(48.0)
  // A second answer hangs where its question's face did, two rows below what it's raised against.
  :given_word       | :in_love       => :between(:engaged, :irene_helps)
  :house_sold       | :irene_helps   => :between(:nobody_else, :irene_moving)
  :nothing_steadies | :hands_fine    => :between(:irene_moving, :tremor)
  :no_house         | :good_wage     => :between(:high_rent, :closing)
  :nothing_written  | :reprieve      => :between(:married_men, :minister_gone)
  :mamas_pencil     | :always_wanted => :between(:papa_helped, :mamas_dream)
  // The wage is in the top row, and the price of the tablets is in the bottom one.
  :good_wage        | :tablets_dear  => :down_the_middle
  // The contract hangs three rows below the closing.
  :signed           | :closing       => :up_beside_the_column
  _                 | _              => route_to_next_row(from, to)
}

fn route_to_next_row(from: Reason, to: Reason) -> Route {
  if objections.has(Objection { from: to, to: from }) { :half_circle } else { :direct }
}

// The thread from an objection to the reason that it objects to.
pub fn thread(from: Reason, to: Reason) -> Thread {
  (source, target) = (place(from), place(to))
  down = F64(row(to) - row(from))
  match route(from, to) {
    :direct => direct(source, target, down)
    :half_circle => half_circle(source, target, down)
    :slung_below(aside) => slung_below(source, target.moved(aside, 0.0))
    :between(left, right) => between(source, target, left, right)
    :down_the_middle => down_the_middle(source, target)
    :up_beside_the_column => up_beside_the_column(source, target)
  }
}

// The middles of the edges that two cards turn to each other. `down` is 1 if the target is in the
// row below, and -1 if it's in the row above.
fn facing_edges(source: Point, target: Point, down: F64) -> (Point, Point) {
  (source.moved(0.0, down * card_height / 2.0), target.moved(0.0, -down * card_height / 2.0))
}

// Each end leans toward the other, so that two threads never meet a card at the same point.
fn direct(source: Point, target: Point, down: F64) -> Thread {
  (from, to) = facing_edges(source, target, down)
  lean = (to.x - from.x) / 4.0
  (start, end) = (from.moved(lean, 0.0), to.moved(-lean, 0.0))
  Thread {
    start,
    leaving: start.moved(lean / 2.0, down * 20.0),
    arriving: end.moved(-lean / 2.0, -down * 24.0),
    end,
  }
}

// Two reasons that object to each other bow their threads apart, and so draw a circle.
fn half_circle(source: Point, target: Point, down: F64) -> Thread {
  (from, to) = facing_edges(source, target, down)
  (start, end) = (from.moved(down * 14.0, 0.0), to.moved(down * 14.0, 0.0))
  Thread {
    start,
    leaving: start.moved(down * 16.0, down * 13.0),
    arriving: end.moved(down * 16.0, -down * 17.0),
    end,
  }
}

fn slung_below(source: Point, target: Point) -> Thread {
  (start, end) = (source.moved(0.0, card_height / 2.0), target.moved(0.0, card_height / 2.0))
  lean = (end.x - start.x) / 6.0
  Thread { start, leaving: start.moved(lean, 48.0), arriving: end.moved(-lean, 48.0), end }
}

fn between(source: Point, target: Point, left: Reason, right: Reason) -> Thread {
  gap = (place(left).x + place(right).x) / 2.0
  (start, end) = (
    Point(gap + (source.x - gap).clamp(-18.0, 18.0), source.y - card_height / 2.0),
    Point(gap + (target.x - gap).clamp(-18.0, 18.0), target.y + card_height / 2.0),
  )

  // Each end overshoots the gap a little, which keeps the thread straight while it's in there.
  Thread {
    start,
    leaving: Point(gap - (start.x - gap) / 3.0, start.y - 30.0),
    arriving: Point(gap - (end.x - gap) / 3.0, end.y + 30.0),
    end,
  }
}

// From the wage to the price of the tablets, down the gap that parts staying from going.
fn down_the_middle(source: Point, target: Point) -> Thread {
  start = source.moved(-card_width / 2.0, 0.0)
  end = Point(hub.x, target.y - card_height / 2.0)
  Thread {
    start,
    leaving: Point(hub.x - 14.0, start.y + 10.0),
    arriving: end.moved(0.0, -250.0),
    end,
  }
}

// From the signed contract to the closing, up the left of the two cards on the minister.
fn up_beside_the_column(source: Point, target: Point) -> Thread {
  start = source.moved(0.0, -card_height / 2.0)
  end = target.moved(12.0 - card_width / 2.0, card_height / 2.0)
  Thread { start, leaving: start.moved(0.0, -170.0), arriving: end.moved(-26.0, 36.0), end }
}

// The bare cobweb behind the reasons, as a path.
pub const cobweb: Text = spin(16, 15)

fn spin(spokes: Int, rings: Int) -> Text {
  step = tau / 2.0 / F64(spokes)
  var path = ""
  for spoke in 1..spokes {
    path.add("M{hub.text()} L{around_hub(step * F64(spoke), 1100.0).text()}")
  }

  for ring in 1..=rings {
    radius = F64(ring) * (36.0 + F64(ring) * 1.6)
    path.add("M{around_hub(0.0, radius).text()}")
    for spoke in 1..=spokes {
      slack = around_hub(step * (F64(spoke) - 0.5), radius * 0.95)
      path.add("Q{slack.text()} {around_hub(step * F64(spoke), radius).text()}")
    }
  }

  path
}

fn around_hub(angle: F64, radius: F64) -> Point {
  hub.moved(radius * angle.cos(), radius * angle.sin())
}
