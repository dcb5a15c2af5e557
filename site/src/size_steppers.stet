// A field for how many of each size, with buttons for one more and one fewer.
import editing { Draft }
import icons { Icon }
import ../../share/prices { Count }
import ../../share/sizes { Lines }

pub fn total(lines: Draft<Lines>) -> Int { lines.sum(line => line.quantity.value() else 0) }

pub view SizeSteppers(edit lines: Draft<Lines>) {
  <div class="steppers">
    for i, line in @lines {
      <Stepper size={line.size.text()} quantity={edit @lines[i].quantity}/>
    }
  </div>
}

view Stepper(size: Str, edit quantity: Draft<Count>) {
  live chosen = @quantity.value() else 0

  fn add(more: Int) { @quantity.set(Count.of(@chosen + more) else return) }

  <div class="stepper" class.chosen={@chosen > 0}>
    <strong>{size}</strong>
    <button
      type="button"
      class="ghost icon"
      aria-label="One fewer {size}"
      disabled={@chosen == 0}
      on.click={add(-1)}
    >
      <Icon name={icons.minus}/>
    </button>
    <input aria-label="How many {size}" inputmode="numeric" value={edit @quantity}/>
    <button type="button" class="ghost icon" aria-label="One more {size}" on.click={add(1)}>
      <Icon name={icons.plus}/>
    </button>
  </div>
}
