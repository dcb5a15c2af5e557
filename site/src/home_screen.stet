// The first screen, which has a card for each group order.
import icons { Icon }
import ../../src/runs { MyOrder, ShownRun }
import ../../src/setup
import ./layout { Shell }
import ./price_card { Ladder }
import ./shirt { RunShirt }
import ./stage_badge { StageBadge }
import ./words

view HomeScreen() at "/" in Shell {
  live all_runs = await Server.runs.list()
  live may_start = await Server.setup.may_start()
  live open_runs = @all_runs.filter(run => run.stage is :open)
  live closed_runs = @all_runs.filter(run => run.stage is not :open)

  <header>
    <hgroup>
      <h1>"Group orders"</h1><p>"The more shirts the club orders, the less each one costs."</p>
    </hgroup>
    if @may_start {
      <a class="button primary" href="/new"><Icon name={icons.plus}/>"Start a group order"</a>
    }
  </header>
  if @all_runs.is_empty() {
    <div class="empty">
      <Icon name={icons.shirt}/>
      <h2>"No shirts yet"</h2>
      <p>"When an organizer starts a group order, it will be here."</p>
    </div>
  }
  if not @open_runs.is_empty() { <RunCards shown={@open_runs}/> }
  if not @closed_runs.is_empty() {
    <h2>"Closed"</h2>
    <RunCards shown={@closed_runs}/>
  }
}

view RunCards(shown: [ShownRun]) {
  <ul class="run-cards">
    for run in shown { <RunCard run={run}/> }
  </ul>
}

view RunCard(run: ShownRun) {
  <li class="card run-card">
    <RunShirt run={run}/>
    <div class="stack">
      <h3><a href="/shirts/{run.id}">{run.details.design.title}</a></h3>
      <p class="row">
        <StageBadge run={run}/>
        <span class="muted count">"{words.shirts(run.count)} ordered"</span>
      </p>
    </div>
    <div class="stack">
      if run.stage is :open { <Ladder details={run.details} count={run.count}/> }
      <p class="distance">{words.progress(run)}</p>
      if run.my_order is some(order) { <Mine run={run} order={order}/> }
    </div>
  </li>
}

view Mine(run: ShownRun, order: MyOrder) {
  live share = words.money(order.share, run.details.quote)

  <p class="row mine">
    <strong>"Yours: {words.size_list(run, order.shirts)} for {@share}"</strong>
    if run.stage is not :open and not order.is_paid { <span class="badge warning">"To pay"</span> }
    if run.stage is :arrived and order.shirts.any(shirt => not shirt.is_collected) {
      <span class="badge warning">"To collect"</span>
    }
  </p>
}
