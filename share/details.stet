// What an organizer enters about a group order. A form shows the message that follows each `where`.
import ./prices { Money, Quote, Surcharge }
import ./sizes { Sizes }

pub type Title = Text
  where not it.is_blank() and it.char_count() <= 60, "Enter a name of up to 60 characters."

pub type Note = Text where it.char_count() <= 500, "Keep this to 500 characters."

pub table Color | label: Str | cloth: Literal | ink: Literal {
  navy          | "Navy"     | "#22335f"      | "#ffffff"
  royal         | "Royal"    | "#2a5bd7"      | "#ffffff"
  sky           | "Sky"      | "#9ccbee"      | "#16233f"
  forest        | "Forest"   | "#1f5c42"      | "#ffffff"
  gold          | "Gold"     | "#f2b632"      | "#2b2108"
  orange        | "Orange"   | "#ef7a35"      | "#2b1405"
  red           | "Red"      | "#c62f35"      | "#ffffff"
  maroon        | "Maroon"   | "#6e1f35"      | "#ffffff"
  purple        | "Purple"   | "#5b3b94"      | "#ffffff"
  black         | "Black"    | "#222327"      | "#ffffff"
  gray          | "Gray"     | "#b4b7bd"      | "#1c1d21"
  white         | "White"    | "#fafafa"      | "#1c1d21"
}

pub data Design { title: Title, description: Note = "", color: Color = :navy }

pub data Details {
  design: Design,
  sizes: Sizes,
  quote: Quote,
  deadline: Moment? = none,
  payment_note: Note = "",
} where sizes.any(size => quote.surcharge(size) == 0), "Leave at least one size with no surcharge."

// What's saved has just the offered sizes' surcharges that are above 0, sorted by name. So two
// quotes are equal if they charge the same, however their forms were filled in.
pub fn Details.tidied(self) -> Details {
  claim every size in @sizes { result.quote.surcharge(size) == @quote.surcharge(size) }
  claim every it in result.quote.surcharges { @sizes.has(it.size) }

  charged = @sizes.filter(size => @quote.surcharge(size) > 0).sorted()
  surcharges = charged.map(size => Surcharge { size, amount: Money.units(@quote.surcharge(size)) })
  Details { ..self, quote: Quote { ..@quote, surcharges } }
}

pub fn Details.is_past_deadline(self, now: Moment) -> Bool {
  @deadline is some(deadline) and now >= deadline
}
