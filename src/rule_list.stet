// Names each rule in rules.stet, and says which are proved as well as checked on every save. The
// store only finds them in State's own module, so this file is a part of that.
part of state

pub State is saved_state.Stored {
  keeps_members = true
  keeps_jobs = true
  keeps_files = true
  staff_role = Role.organizer.rank()  // The lowest rank for an export that takes `Staff`.

  // This runs after every change, whichever mutation, job or sign-up made it. If a rule is broken,
  // nothing is saved.
  fn rules(before: State, after: State, edit tx: saved_state.Tx) {
    // A new table needs rules too.
    State { names: _, runs: _, orders: _, shirts: _, unsent: _, role_givers: _ } = after

    kept_names = tx.keeps_rule(
      "only staff can set someone else's name",
      rules.only_own_name(before, after, tx),
    )
    proved require kept_names

    kept_givers = tx.keeps_rule(
      "nobody gives a role in someone else's name",
      rules.roles_given_in_own_name(before, after, tx),
    )
    proved require kept_givers

    kept_starts = tx.keeps_rule(
      "only an organizer starts a group order, in their own name",
      rules.only_organizers_start(before, after, tx),
    )
    proved require kept_starts

    kept_payment_note = tx.keeps_rule(
      "a new organizer doesn't inherit how to pay",
      rules.payment_note_is_not_inherited(before, after),
    )
    proved require kept_payment_note

    kept_runs = tx.keeps_rule(
      "only its organizer changes a group order",
      rules.only_own_runs(before, after, tx),
    )
    proved require kept_runs

    kept_takeovers = tx.keeps_rule(
      "a group order is taken over only once its organizer has left",
      rules.taken_over_only_if_left(before, after, tx),
    )
    proved require kept_takeovers

    kept_deletions = tx.keeps_rule(
      "a group order that has orders isn't deleted",
      rules.deleted_only_if_empty(before, after),
    )
    proved require kept_deletions

    kept_limit = tx.keeps_rule(
      "no order is over the limit for one person",
      rules.orders_within_limit(before, after),
    )
    proved require kept_limit

    kept_orders = tx.keeps_rule(
      "nobody orders in another member's name",
      rules.only_own_orders(before, after, tx),
    )
    proved require kept_orders

    kept_deadline = tx.keeps_rule(
      "no member changes an order after the deadline",
      rules.ordered_in_time(before, after, tx),
    )
    proved require kept_deadline

    kept_prices = tx.keeps_rule(
      "new prices raise a share only if members can withdraw",
      rules.prices_rise_only_if_free_to_leave(before, after, tx),
    )
    proved require kept_prices

    kept_closed = tx.keeps_rule(
      "nobody's share changes while a group order is closed",
      rules.closed_is_settled(before, after),
    )
    proved require kept_closed

    kept_sizes = tx.keeps_rule(
      "after the closing, a shirt changes size only by swapping it for a spare",
      rules.resized_only_by_swap(before, after),
    )
    proved require kept_sizes

    kept_spares = tx.keeps_rule(
      "a spare changes size only when a shirt is swapped for it",
      rules.spares_change_only_by_swap(before, after),
    )
    proved require kept_spares

    kept_payments = tx.keeps_rule(
      "only its organizer ticks off payments, after the closing",
      rules.organizer_ticks_payments(before, after, tx),
    )
    proved require kept_payments

    tx.guard_rule(
      "nobody's call takes back a takeover's letter",
      rules.takeover_letters_stay(before, after, tx),
    )

    kept_shirts = rules.organizer_ticks_shirts(before, after, tx)
    tx.guard_rule("only its organizer ticks off shirts, after the closing", kept_shirts)
    tx.guard_rule(
      "a group order isn't open, or reopened, while anything is ticked off",
      rules.no_ticks_while_open(before, after),
    )
    tx.guard_rule(
      "every shirt is in a size that's offered",
      rules.only_offered_sizes(before, after),
    )
    tx.guard_rule(
      "an order has as many shirts as it says",
      rules.orders_match_shirts(before, after),
    )

    // Those last four rest on rows that a change doesn't touch, so they're proved from a valid
    // state. Only the tests that break rules on purpose skip a proof.
    if not tx.skips_proof {
      proved require if is_valid(before) { kept_shirts }
      proved require if is_valid(before) { valid.orders_match_shirts(after) }
      proved require if is_valid(before) { valid.sizes_are_offered(after) }
      proved require if is_valid(before) { valid.open_runs_have_no_ticks(after) }
    }
  }

  // A release also tests these on the rows that it starts with.
  fn invariants(before: State, after: State, edit checks: saved_state.Checks) {
    kept_counts = checks.keeps_rule(
      "the overall count is the sum of everyone's shirts",
      rules.counts_add_up(before, after),
    )
    proved require kept_counts

    kept_spares = checks.keeps_rule(
      "spares are bought only if they make the bill strictly lower",
      rules.spares_lower_the_bill(before, after),
    )
    proved require kept_spares

    kept_spare_sizes = checks.keeps_rule(
      "every spare is in a size that's offered",
      rules.spares_are_offered(before, after),
    )
    proved require kept_spare_sizes

    kept_plain_spares = checks.keeps_rule(
      "no spare is in a size that has a surcharge",
      rules.spares_have_no_surcharge(before, after),
    )
    proved require kept_plain_spares

    kept_closings = checks.keeps_rule(
      "a group order with no shirts isn't closed",
      rules.closed_only_with_shirts(before, after),
    )
    proved require kept_closings
  }
}
