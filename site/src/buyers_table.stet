// The organizer's list of who has ordered what.
import calls
import icons { Icon }
import extra/data_table { column }
import widgets/dialog
import ../../src/orders
import ../../src/roster { Buyer }
import ../../src/runs { ShownRun }
import ./words { money }

pub view BuyersTable(run: ShownRun, buyers: List<Buyer>) {
  live columns = [
    column("name", "Name"),
    column("sizes", "Shirts", cell_class: "wrap", has_data: false),
    column("share", "Share", searchable: false),
    data_table.actions_column("Remove"),
  ]
  live table = data_table.table(buyers, buyer => buyer.id, @columns, default_sort: "name")

  <div class="row"><data_table.Search table={@table} label="Find a name"/></div>
  <data_table.Table table={@table} label="Everyone's orders" empty="Nobody has ordered yet.">
    view cell(buyer, field) {
      match field {
        "name" => "{buyer.name}"
        "sizes" => "{words.size_list(run, buyer.shirts)}"
        "share" => "{money(buyer.share, run.details.quote)}"
        else => <RemoveButton run_id={run.id} buyer={buyer}/>
      }
    }
  </data_table.Table>
  <data_table.Footer table={@table}/>
}

view RemoveButton(run_id: Text, buyer: Buyer) {
  live decision = calls.deciding_on(buyer.shirts)

  <button
    class="ghost icon"
    aria-label="Remove {buyer.name}'s order"
    on.click={
      if await dialog.confirm(
        "Remove {buyer.name}'s order?",
        accept: "Remove order",
        is_destructive: true,
      ) {
        await Server.orders.remove(run_id, buyer.id, @decision.seen)
      }
    }
  >
    <Icon name={icons.trash_2}/>
  </button>
}
