// The count by size, which is what the printer needs.
import icons { Icon }
import extra/data_table { column }
import widgets/toasts
import ../../share/sizes { Line, Lines }
import ../../src/roster { SizeCount }
import ../../src/runs { ShownRun }
import ./bill_card { BillCard }
import ./words

pub view SizeCounts(run: ShownRun, counts: List<SizeCount>) {
  // These widths fit a phone.
  live columns = [
    column("size", "Size", sortable: false, width: 84, cell_class: "wrap"),
    column("ordered", "Ordered", sortable: false, width: 80),
    column("spares", "Spares", sortable: false, width: 72),
    column("to_print", "To print", width: 76, numeric: true, has_data: false),
  ]
  live table = data_table.table(counts, row => row.size, @columns, is_paged: false)

  action copy_counts() {
    skip if running

    if await Clipboard.write(for_printer(run, counts)) {
      toasts.show("Copied. Paste it into your message to the printer.", kind: :success)
    } else {
      toasts.show("Your browser wouldn't let this page copy.", kind: :error)
    }
  }

  <div class="size-counts">
    <div class="card stack">
      if run.stage is :open {
        <p class="muted">"These counts can change until you close the order."</p>
      }
      <data_table.Table table={@table} label="Shirts of each size" cards={false}>
        view cell(row, field) {
          match field {
            "to_print" => <strong>"{to_print(row)}"</strong>
            else => "{@table.cell_text(row, field)}"
          }
        }
      </data_table.Table>
      <div class="row screen-only">
        <button on.click={copy_counts()}>
          <Icon name={icons.clipboard_copy}/>"Copy for the printer"
        </button>
        <button class="ghost" on.click={Window.print()}><Icon name={icons.printer}/>"Print"</button>
      </div>
    </div>
    <BillCard run={run} ordered={ordered(counts)}/>
  </div>
}

pub fn ordered(counts: [SizeCount]) -> Lines {
  counts.map(row => Line { size: row.size, quantity: row.ordered })
}

fn to_print(row: SizeCount) -> Int { row.ordered + row.spares }

fn for_printer(run: ShownRun, counts: [SizeCount]) -> Text {
  design = run.details.design
  var text = "{design.title} ({design.color.label})\n"
  for row in counts {
    if to_print(row) > 0 { text.add("{row.size}: {to_print(row)}\n") }
  }

  text + "Total: {words.shirts(counts.sum(to_print))}"
}
