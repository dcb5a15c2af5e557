// The fields that describe a group order, for starting one and for editing it.
import editing { Draft }
import icons { Icon }
import ../../share/details { Color, Details }
import ../../share/prices { Currency, Quote, max_breaks }
import ./bill_chart { BillChart }
import ./layout { Field }
import ./shirt { ShirtPicture }
import ./sizes_field { SizesField }
import ./surcharge_fields { SurchargeFields }

// The sizes and prices of a group order that `is_closed` can't change.
pub view DetailsFields(edit draft: Draft<Details>, artwork: Url? = none, is_closed: Bool = false) {
  <div class="card with-preview">
    <div class="stack">
      <h2>"The shirt"</h2>
      <Field label="Name" value={edit @draft.design.title} placeholder="Spring 10K tee" required/>
      <label>
        "Description (optional)"
        <textarea
          value={edit @draft.design.description}
          placeholder="The fabric, the fit and what's printed on it"
        ></textarea>
      </label>
      <ColorField color={edit @draft.design.color}/>
      <fieldset disabled={is_closed}><SizesField offered={edit @draft.sizes}/></fieldset>
    </div>
    <ShirtPicture
      title={@draft.design.title.text()}
      color={@draft.design.color.value() else :navy}
      artwork={artwork}
    />
  </div>
  <div class="card with-preview">
    <div class="stack">
      <h2>"The printer's prices"</h2>
      if is_closed {
        <p class="alert">"To change the prices or sizes, reopen the order."</p>
      }
      <fieldset class="stack" disabled={is_closed}>
        <QuoteFields quote={edit @draft.quote}/>
        <SurchargeFields draft={edit @draft}/>
      </fieldset>
    </div>
    if @draft.quote.value() is some(quote) {
      <BillChart quote={quote}/>
    } else {
      <p class="empty">"Once the prices are filled in, a graph of the bill will be here."</p>
    }
  </div>
  <div class="card stack">
    <h2>"Ordering and paying"</h2>
    <div class="columns">
      <Field label="Deadline (optional)" type="datetime-local" value={edit @draft.deadline}/>
      <label class="wide">
        "How to pay (optional)"
        <textarea
          value={edit @draft.payment_note}
          placeholder="Members see this with their share, once you've closed the order."
        ></textarea>
      </label>
    </div>
  </div>
}

view ColorField(edit color: Draft<Color>) {
  <fieldset class="swatches">
    <legend>"Color: {@color.value()?.label else ""}"</legend>
    for choice in Color.all {
      <input
        type="radio"
        aria-label={choice.label}
        value={choice.name}
        checked={edit @color}
        style.background-color={choice.cloth}
      />
    }
  </fieldset>
}

view QuoteFields(edit quote: Draft<Quote>) {
  <div class="quote-fields">
    <Field label="Starting price" inputmode="decimal" value={edit @quote.base_price} required/>
    <Field label="Setup and shipping" inputmode="decimal" value={edit @quote.setup_fee}/>
    <label>
      "Currency"
      <select value={edit @quote.currency}>
        for currency in Currency.all { <option value={currency.name}>{currency.code}</option> }
      </select>
    </label>
  </div>
  <div class="stack" tabindex="-1" form-part={edit @quote}>
    <p class="muted">"At each price break, every shirt in the order gets cheaper."</p>
    for i, _ in @quote.breaks key i {
      <div class="break-fields">
        <span>"From"</span>
        <div>
          <input
            aria-label="Break {i + 1} quantity"
            inputmode="numeric"
            value={edit @quote.breaks[i].quantity}
          />
        </div>
        <span>"shirts, each is"</span>
        <div>
          <input
            aria-label="Break {i + 1} price"
            inputmode="decimal"
            value={edit @quote.breaks[i].price}
          />
        </div>
        // Breaks have no ids. This key makes the button that moves up a new one, so that it
        // ignores the second half of a double click.
        <button
          key={@quote.breaks.size}
          type="button"
          class="ghost icon"
          aria-label="Remove break {i + 1}"
          on.click={_ = @quote.breaks.remove(i)}
        >
          <Icon name={icons.x}/>
        </button>
      </div>
    }
  </div>
  if @quote.breaks.size < max_breaks {
    <div>
      <button type="button" on.click={_ = @quote.breaks.add()}>
        <Icon name={icons.plus}/>"Add a price break"
      </button>
    </div>
  }
}
