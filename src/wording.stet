// What the letters say. letters.stet decides who gets which, and outbox.stet sends them.
import ../share/prices { Money }
import ./state { News, NewsLetter, Order, Run, TakeoverLetter }

pub type Letter = takeover(TakeoverLetter) | news(NewsLetter)

pub fn Letter.subject(self) -> Str {
  match self {
    :takeover(_) => "A group order has a new organizer"
    :news(it) => news_subject(it.news)
  }
}

pub fn Letter.text(self) -> Text {
  match self {
    :takeover(it) => it.announcement + it.warning
    :news(it) => it.text
  }
}

// ## News

table news_subject(news: News) -> Str {
  :repriced         => "The prices have changed"
  :closed           => "The order has closed"
  :reopened         => "The order has reopened"
  :arrived          => "The shirts are here"
  :new_payment_note => "How to pay has changed"
  :removed          => "Your order was removed"
}

pub fn says_how_to_pay(news: News) -> Bool { news is :closed | :arrived | :new_payment_note }

pub fn news_letter(run: Run, is_paid: Bool, news: News, share: Int?) -> NewsLetter {
  NewsLetter { news, share, text: news_text(run, is_paid, news, share) }
}

fn news_text(run: Run, is_paid: Bool, news: News, share: Int?) -> Text {
  title = run.details.design.title
  amount: Text = if share is some(cents) {
    "{Money.units(cents)} {run.details.quote.currency.code}"
  } else {
    "on the group order's page"
  }

  payment: Text = if is_paid {
    "You've paid. Thank you."
  } else {
    "Your share is {amount}. {run.details.payment_note}"
  }

  match news {
    :repriced => "The printer's prices for {title} have changed. Please look over your order."
    :reopened => "The order for {title} has reopened. Your share may change, so don't pay yet."
    :removed => "The organizer has removed your order of {title}."

    // Each of these says all that's left to do, since it may take another's place.
    :closed | :arrived | :new_payment_note => if run.stage is :arrived {
      "Your order of {title} is ready to collect. {run.pickup_note}\n\n{payment}"
    } else {
      "The order for {title} has closed.\n\n{payment}"
    }
  }
}

// ## Takeovers

pub fn takeover_announcement(run: Run, organizer: Str, former: Str) -> Text {
  title = run.details.design.title
  "{organizer} has taken over {title} from {former}, and can now see everyone's sizes."
}

// This is "" for someone who hasn't been told how to pay, or has nothing to pay.
pub fn takeover_warning(order: Order?, had_closed: Bool, organizer: Str) -> Text {
  is_unpaid = order is some(own) and not own.is_paid
  if not had_closed or not is_unpaid { return "" }
  "\n\nDon't use the earlier instructions on how to pay. Ask {organizer} before you pay."
}
