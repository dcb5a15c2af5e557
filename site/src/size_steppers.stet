// A field for how many of each size, with buttons for one more and one fewer.
import editing { Draft }
import icons { Icon }
import ../../share/prices { Count, Quote }
import ../../share/sizes { Lines }
import ./words

pub fn total(lines: Draft<Lines>) -> Int { lines.sum(line => line.quantity.value() else 0) }

pub view SizeSteppers(edit lines: Draft<Lines>, quote: Quote) {
  <div class="steppers">
    for i, line in @lines {
      <Stepper size={line.size.text()} quote={quote} quantity={edit @lines[i].quantity}/>
    }
  </div>
}

view Stepper(size: Str, quote: Quote, edit quantity: Draft<Count>) {
  live chosen = @quantity.value() else 0

  fn add(more: Int) { @quantity.set(Count.of(@chosen + more) else return) }

  <div class="stepper" class.chosen={@chosen > 0}>
    <strong>{words.size_label(size, quote)}</strong>
    <button
      type="button"
      class="ghost icon"
      aria-label="One fewer {size}"
      disabled={@chosen == 0}
      on.click={add(-1)}
    >
      <Icon name={icons.minus}/>
    </button>
    <input aria-label="How many {size}" inputmode="numeric" value={edit @quantity}/>
    <button type="button" class="ghost icon" aria-label="One more {size}" on.click={add(1)}>
      <Icon name={icons.plus}/>
    </button>
  </div>
}
