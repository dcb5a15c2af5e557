// What the server saves. Rows are held in memory, and each change is synced to a log on disk before
// the reply is sent. rule_list.stet lists the rules that each change has to follow.
import server/backend_uploads { SavedFile }
import server/members
import server/private_rows { Private }
import server/saved_state
import server/store
import ../share/details { Details, Note }
import ../share/prices { Count, max_count }
import ../share/sizes { SizeName }
import ./roles { Role }
import ./rules
import ./valid { is_valid }

part rule_list

// A form shows the message that follows each `where`.
pub type UserName = Text
  where not it.is_blank() and it.char_count() <= 100, "Enter a name of up to 100 characters."

pub type Stage = open | closed | arrived

// The version goes in the picture's address, so that a browser notices a new one.
pub data Artwork { version: Text, file: SavedFile }

// A group order. The code calls it a run, as a printer would, to tell it from one person's order.
pub data Run {
  organizer_id: Text,
  details: Details,
  artwork: Artwork? = none,
  count: Count = 0,  // The shirts that people have ordered, without the spares.
  stage: Stage = :open,
  spares: List<SizeName> = [],  // These are chosen at the closing, and a swap changes one.
  reopenings: Int = 0,
  pickup_note: Note = "",
} where count + spares.size <= max_count and (stage is not :open or spares.is_empty())

// The part of the bill that everyone shares, which is all of it but the surcharges.
pub fn Run.bill(self) -> Size { @details.quote.bill(@count + @spares.size) }

// One person's order. Its sizes are in a table of their own, so that splitting the bill never
// reads them.
pub data Order {
  run_id: Text,
  buyer_id: Text,
  count: Count,
  guest_name: UserName? = none,  // A guest has no account, and their id is made for this order.
  is_paid: Bool = false,

  // This sorts after those of earlier orders. It's "" in orders that were saved before there were
  // turns, which therefore keep their places and their shares.
  turn: Text = "",
} where count > 0

pub data Shirt { size: SizeName, is_collected: Bool = false }

pub type News = repriced | closed | reopened | arrived | new_payment_note | removed

// `share` is in cents. It's kept for writing the letter afresh, since whoever enables a member
// can't read their sizes. Only a letter from an earlier release may have none.
pub data NewsLetter { news: News, share: Int?, text: Text }

// `warning` is "" unless the group order `had_closed` by the takeover, and the member hasn't paid.
pub data TakeoverLetter { announcement: Text, warning: Text, had_closed: Bool, is_to_former: Bool }

// One member's letters about one group order that the relay hasn't taken: each takeover's, with the
// oldest first, and the newest of the rest.
pub data Unsent { takeovers: List<TakeoverLetter> = [], news: NewsLetter? = none }

pub type State {
  // By user id. Show these to others, and not email addresses.
  pub names: store.Table<Text, UserName> = store.Table(),
  pub runs: store.Table<Text, Run> = store.Table(),  // by id

  // These two are by the run's id and the buyer's.
  pub orders: store.Table<(Text, Text), Order> = store.Table(),
  pub shirts: store.Table<(Text, Text), Private<List<Shirt>>> = store.Table(),

  // by the run's id and the member's
  pub unsent: store.Table<(Text, Text), Unsent> = store.Table(),

  // By an invitee's id, the admin who made them an organizer or an admin. Older invitations have no
  // row.
  pub role_givers: store.Table<Text, Text> = store.Table(),
}

pub State is store.Tables

// The earliest comes first, and so gets a leftover cent. If that went by the buyers' ids, a
// member's share would hint at who else has ordered.
pub fn State.orders_in(self, run_id: Str) -> List<Order> {
  claim every key: (Text, Text) {
    if key.0 == run_id and @orders.row(key) is some(order) { result.has(order) }
  }

  claim every order in result {
    any key: (Text, Text) { key.0 == run_id and @orders.row(key) == order }
  }

  claim every at in 1..result.size { result[at - 1].turn <= result[at].turn }

  @orders.all().under(run_id).values().sorted_by(order => order.turn[..])
}

pub const database = saved_state.Database<State>.new()

// Users sign in with an email address that they've shown is theirs. Their session is in a cookie.
pub const store_options: saved_state.Options = saved_state.Options {
  members: members.Options {
    token_transport: :cookie,
    names: :confirmed_emails,
    // Any admin can demote or disable another, so that one who leaves can be removed.
    top_role: Role.admin.rank(),
  },
}
