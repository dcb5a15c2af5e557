// One group order. Members get its overview, and its organizer gets two more tabs.
import widgets/dialog
import widgets/tabs
import ../../src/roster
import ../../src/runs { ShownRun }
import ../../src/takeover
import ./artwork_buttons { ArtworkButtons }
import ./bill_card { BillCard }
import ./bill_chart { BillChart }
import ./buyers_table { BuyersTable }
import ./layout { Shell }
import ./my_order { MyOrderCard }
import ./organizer_buttons { OrganizerButtons }
import ./price_card { PriceCard }
import ./shirt { RunShirt }
import ./size_counts { SizeCounts }
import ./stage_badge { StageBadge }

table Tab  | label: Str {
  overview | "Overview"
  orders   | "Orders"
  sizes    | "Count by size"
}

view RunScreen(id: Text, edit tab: Tab = :overview) at "/shirts/{id}" in Shell {
  live run = await Server.runs.one(id)
  live may_take_over = await Server.takeover.is_offered(id)

  <title>{@run.details.design.title}</title>
  <header>
    <hgroup>
      <h1>{@run.details.design.title}</h1>
      <p class="row"><StageBadge run={@run}/><span>"Organized by {@run.organizer}"</span></p>
    </hgroup>
    if @run.is_mine {
      <OrganizerButtons run={@run} on.closed={@tab = :sizes}/>
    } else if @may_take_over {
      <TakeOverButton run={@run}/>
    }
  </header>
  if @run.is_mine {
    <OrganizerTabs run={@run} selected={edit @tab}/>
  } else {
    <Overview run={@run}/>
  }
}

view TakeOverButton(run: ShownRun) {
  action take_over() {
    skip if running

    detail: Text = "{run.organizer} and the members who have ordered will be mailed that you can "
      + "see everyone's sizes. How to pay will be cleared. The group order can't be handed back."
    if await dialog.confirm("Take over this group order?", detail: detail, accept: "Take it over") {
      await Server.takeover.take_over(run.id)
    }
  }

  <button on.click={take_over()}>"Take over"</button>
}

view OrganizerTabs(run: ShownRun, edit selected: Tab) {
  live loaded = Server.roster.get(run.id)

  <tabs.Tabs
    id="run"
    aria-label="Views"
    items={Tab.all}
    selected={@selected}
    on.select={@selected = value}
  >
    view label(item) { {item.label} }
  </tabs.Tabs>
  <tabs.Panel id="run" class="stack">
    match (@selected, @loaded) {
      (:overview, _) => <Overview run={run}/>
      (:orders, some(everyone)) => <BuyersTable
        run={run}
        buyers={everyone.buyers}
        counts={everyone.by_size}
      />
      (:sizes, some(everyone)) => <SizeCounts run={run} counts={everyone.by_size}/>
      (_, none) => <p class="muted">"Loading…"</p>
    }
  </tabs.Panel>
}

view Overview(run: ShownRun) {
  live design = run.details.design

  <div class="overview">
    <div class="stack">
      <RunShirt run={run}/>
      if run.is_mine { <ArtworkButtons run={run}/> }
      if not @design.description.is_blank() { <p class="note muted">{@design.description}</p> }
      <div class="card graph">
        <BillChart
          quote={run.details.quote}
          count={run.count}
          spares={
            if run.stage is :open { run.details.quote.best_spares(run.count) } else { run.spares }
          }
        />
      </div>
    </div>
    <div class="stack">
      // Once the price is final, what to pay and collect matters more.
      if run.stage is :open { <PriceCard run={run}/> }
      <MyOrderCard run={run}/>
      if run.stage is not :open { <PriceCard run={run}/> }
      <BillCard run={run}/>
    </div>
  </div>
}
