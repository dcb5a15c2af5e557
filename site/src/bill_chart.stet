// The total bill against the number of shirts. Where the line drops at a break, spares can pay for
// themselves.
import ../../share/prices { Count, Quote, max_count }
import ./words { before_surcharges, money }

// The edges of the plot, in the drawing's units.
const left = 12
const right = 388
const top = 26
const bottom = 166

data Scale { most_shirts: Count, highest_bill: Int }

fn Scale.x(self, count: Count) -> Int { left + (right - left) * count / max(1, @most_shirts) }

fn Scale.y(self, bill: Int) -> Int { bottom - (bottom - top) * bill / max(1, @highest_bill) }

// The quantities where the line bends. It runs a little past the last break and the current count.
fn corners(quote: Quote, count: Count) -> List<Count> {
  var found: List<Count> = [1]
  for next in quote.breaks {
    found.push(next.quantity - 1)
    found.push(next.quantity)
  }

  furthest = max(max(count, quote.breaks.last()?.quantity else 0), 10)
  found.push(min(furthest + furthest / 5, max_count))
  found
}

// Marks the bill for `count` shirts, and for those with `spares` added.
pub view BillChart(quote: Quote, count: Count = 0, spares: Count = 0) {
  live bends = corners(quote, count + spares)
  live scale = Scale {
    most_shirts: @bends.max() else 0,
    highest_bill: @bends.map(at => quote.bill(at)).max() else 0,
  }

  live line = @bends.map(at => "{@scale.x(at)},{@scale.y(quote.bill(at))}").join(" ")

  <figure class="chart">
    <figcaption>"The total bill{before_surcharges(quote)}, by number of shirts"</figcaption>
    <svg
      viewBox="0 0 400 188"
      role="img"
      aria-label="A graph of the total bill{before_surcharges(quote)}"
    >
      <polygon class="area" points="{@scale.x(1)},{bottom} {@line} {right},{bottom}"/>
      for next in quote.breaks key next.quantity {
        x = @scale.x(next.quantity)
        <line class="break" x1={x} x2={x} y1={top} y2={bottom}/>
        <text class="tick" x={x} y={bottom + 16}>"{next.quantity}"</text>
      }
      <polyline class="line" points={@line}/>
      if count > 0 {
        (x, y) = (@scale.x(count), @scale.y(quote.bill(count)))
        <circle class="now" cx={x} cy={y} r="5"/>
        <Label x={x} y={y - 12}>"{count} for {money(quote.bill(count), quote)}"</Label>
      }
      if spares > 0 {
        (x, y) = (@scale.x(count + spares), @scale.y(quote.bill(count + spares)))
        <circle class="padded" cx={x} cy={y} r="5"/>
        <Label x={x} y={y + 21}>
          "{count + spares} for {money(quote.bill(count + spares), quote)}"
        </Label>
      }
    </svg>
  </figure>
}

// A label near an edge moves in, so that it isn't cut off.
view Label(x: Int, y: Int, children: view()) {
  <text class="label" x={x.clamp(60, 340)} y={y}>children()</text>
}
