// The club that the scenes share.
import calls { CallError, Edit }
import server/scenarios { TestClient }
import ../share/details { Design, Details }
import ../share/prices { Break, Quote }
import ./people { invited }
import ./setup

// $20 each, $16 from 12 shirts and $12.50 from 24, with $25 for setting up.
pub const tee = Details {
  design: Design { title: "Club tee" },
  sizes: ["S", "M", "L"],
  quote: Quote {
    base_price: 20,
    breaks: [Break { quantity: 12, price: 16 }, Break { quantity: 24, price: 12.50 }],
    setup_fee: 25,
  },
}

// Returns Olga, who has started a group order for the tee, and its id.
pub fn started() -> (TestClient, Text) {
  (olga, _) = invited("olga", :organizer)
  id = olga.send(Server.setup.start(tee))
  (olga, id)
}

pub fn change_details(organizer: TestClient, id: Str, wanted: Details) fails CallError {
  saved = organizer.send(Server.setup.to_edit(id))
  _ = organizer.send(Server.setup.update(id, Edit.of(saved, wanted)))
}
