// One group order.
import icons { Icon }
import ../../src/runs { ShownRun }
import ./bill_card { BillCard }
import ./bill_chart { BillChart }
import ./layout { Shell }
import ./my_order { MyOrderCard }
import ./price_card { PriceCard }
import ./shirt { ShirtPicture }
import ./stage_badge { StageBadge }

view RunScreen(id: Text) at "/shirts/{id}" in Shell {
  live run = await Server.runs.one(id)

  <title>{@run.details.design.title}</title>
  <header>
    <hgroup>
      <h1>{@run.details.design.title}</h1>
      <p class="row"><StageBadge run={@run}/><span>"Organized by {@run.organizer}"</span></p>
    </hgroup>
    if @run.is_mine {
      <a class="button" href="/shirts/{id}/edit"><Icon name={icons.pencil}/>"Edit"</a>
    }
  </header>
  <Overview run={@run}/>
}

view Overview(run: ShownRun) {
  live design = run.details.design

  <div class="overview">
    <div class="stack">
      <ShirtPicture title={@design.title} color={@design.color}/>
      if not @design.description.is_blank() { <p class="note muted">{@design.description}</p> }
      <div class="card">
        <BillChart
          quote={run.details.quote}
          count={run.count}
          spares={run.details.quote.best_spares(run.count)}
        />
      </div>
    </div>
    <div class="stack">
      <PriceCard run={run}/>
      <MyOrderCard run={run}/>
      <BillCard quote={run.details.quote} count={run.count}/>
    </div>
  </div>
}
