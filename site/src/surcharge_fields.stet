// A field for each size's surcharge.
import editing { Draft }
import ../../share/details { Details }
import ./layout { Field }

// Only surcharges above 0 are saved, but each size needs a row for its field. This adds blank ones,
// and drops the row of a size that has been taken away.
pub fn match_sizes(edit draft: Draft<Details>) {
  offered = draft.sizes.filter_map(size => size.value())
  draft.quote.surcharges.retain(row => offered.any(size => size == row.size.text()))
  for size in offered {
    if not draft.quote.surcharges.any(row => row.size.text() == size) {
      draft.quote.surcharges.add().size.set(size)
    }
  }
}

pub view SurchargeFields(edit draft: Draft<Details>) {
  live offered = @draft.sizes.map(size => Text(size.text()))
  live listed = @draft.quote.surcharges.map(row => Text(row.size.text()))

  // Either can also be changed by a save on another device.
  task follow_sizes {
    restart on (@offered, @listed)

    match_sizes(edit @draft)
  }

  <fieldset class="stack">
    <legend>"Surcharges (optional)"</legend>
    <p class="muted">"What the printer adds for each shirt of a size. Its buyer pays that."</p>
    <div class="surcharge-fields">
      for size in @offered {
        i = @listed.find(size) else continue
        <Field
          label={size}
          aria-label="Surcharge for {size}"
          inputmode="decimal"
          value={edit @draft.quote.surcharges[i].amount}
        />
      }
    </div>
  </fieldset>
}
