// The total bill against the number of shirts. Where the line drops at a break, spares can pay for
// themselves.
import ../../share/prices { Count, Quote, max_count }
import ./words { before_surcharges, money }

// The edges of the plot, in the drawing's units.
const left = 12
const right = 388
const top = 26
const bottom = 166

data Point { x: Int, y: Int }

data Scale { most_shirts: Count, highest_bill: Int }

fn Scale.x(self, count: Count) -> Int { left + (right - left) * count / max(1, @most_shirts) }

fn Scale.y(self, bill: Int) -> Int { bottom - (bottom - top) * bill / max(1, @highest_bill) }

// The quantities where the line bends. It runs a little past the last break and the current count.
fn corners(quote: Quote, count: Count) -> List<Count> {
  var found: List<Count> = [1]
  for next in quote.breaks {
    found.push(next.quantity - 1)
    found.push(next.quantity)
  }

  furthest = max(max(count, quote.breaks.last()?.quantity else 0), 10)
  found.push(min(furthest + furthest / 5, max_count))
  found
}

// Marks the bill for `count` shirts, and for those with `spares` added.
pub view BillChart(quote: Quote, count: Count = 0, spares: Count = 0) {
  live bends = corners(quote, count + spares)
  live scale = Scale {
    most_shirts: @bends.max() else 0,
    highest_bill: @bends.map(at => quote.bill(at)).max() else 0,
  }

  live points = @bends.map(at => Point { x: @scale.x(at), y: @scale.y(quote.bill(at)) })
  live line = @points.map(point => "{point.x},{point.y}").join(" ")

  <figure class="chart">
    <figcaption>"The total bill{before_surcharges(quote)}, by number of shirts"</figcaption>
    <svg
      viewBox="0 0 400 188"
      role="img"
      aria-label="A graph of the total bill{before_surcharges(quote)}"
    >
      <polygon class="area" points="{@scale.x(1)},{bottom} {@line} {right},{bottom}"/>
      for next in quote.breaks key next.quantity {
        x = @scale.x(next.quantity)
        <line class="break" x1={x} x2={x} y1={top} y2={bottom}/>
        <text class="tick" x={x} y={bottom + 16}>"{next.quantity}"</text>
      }
      <polyline class="line" points={@line}/>
      if count > 0 {
        (x, y) = (@scale.x(count), @scale.y(quote.bill(count)))
        <circle class="now" cx={x} cy={y} r="5"/>
        <Label text={caption(quote, count)} dot={Point { x, y }} side={:above} line={@points}/>
      }
      if spares > 0 {
        (x, y) = (@scale.x(count + spares), @scale.y(quote.bill(count + spares)))
        <circle class="padded" cx={x} cy={y} r="5"/>
        <Label
          text={caption(quote, count + spares)}
          dot={Point { x, y }}
          side={:below}
          line={@points}
        />
      }
    </svg>
  </figure>
}

fn caption(quote: Quote, count: Count) -> Text { "{count} for {money(quote.bill(count), quote)}" }

type Side = above | below

view Label(text: Str, dot: Point, side: Side, line: [Point]) {
  live spot = place_label(text, dot, side, line)

  <text class="label" x={@spot.x} y={@spot.y}>{text}</text>
}

// Returns the middle of the label's baseline. It clears all of the line that it spans, so it may
// be nearer to its dot if it moves to the left or the right.
fn place_label(text: Str, dot: Point, side: Side, line: [Point]) -> Point {
  reach = 4 * text.char_count()  // A little over half of its width.
  spots = [0, -reach, reach].map(shift => {
    x = (dot.x + shift).clamp(reach, 400 - reach)  // So that it isn't cut off at an edge.
    heights = heights_between(line, x - reach, x + reach) + [dot.y]
    match side {
      :above => Point { x, y: (heights.min() else dot.y) - 12 }
      :below => Point { x, y: (heights.max() else dot.y) + 21 }
    }
  })

  spots.min_by(spot => (spot.x - dot.x).abs() + 4 * (spot.y - dot.y).abs()) else dot
}

// The line's y at each end of the stretch, and wherever it bends in between.
fn heights_between(line: [Point], start: Int, end: Int) -> List<Int> {
  var heights = line.filter(bend => start <= bend.x <= end).map(bend => bend.y)
  for at in 1..line.size {
    (a, b) = (line[at - 1], line[at])
    for x in [start, end] {
      if a.x < x < b.x { heights.push(a.y + (b.y - a.y) * (x - a.x) / (b.x - a.x)) }
    }
  }

  heights
}
