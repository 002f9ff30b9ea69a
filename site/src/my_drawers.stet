// A cashier's first screen: the drawers that she has to count, and her earlier closings.
import locale
import ../../src/counting { MyDrawer }
import ./cash_views { StageBadge }

pub view MyDrawers() {
  live mine = Server.counting.mine()

  <h1>"Your drawers"</h1>
  if @mine is some(drawers) {
    waiting = drawers.filter(it => it.stage.is_under_way())
    earlier = drawers.filter(it => not it.stage.is_under_way())
    if waiting.is_empty() {
      <p class="empty">
        "You have nothing to count. Your drawer will appear here when a supervisor starts its closing."
      </p>
    } else {
      <ul class="tiles">
        for drawer in waiting { <WaitingTile drawer={drawer}/> }
      </ul>
    }
    if not earlier.is_empty() {
      <section>
        <h2>"Your latest closings"</h2>
        <ul class="list">
          for drawer in earlier { <EarlierRow drawer={drawer}/> }
        </ul>
      </section>
    }
  }
}

view WaitingTile(drawer: MyDrawer) {
  <li class="card tile">
    <h2>{drawer.drawer}</h2>
    <p class="muted">{locale.date_time(drawer.started_at)}</p>
    <a class="button primary" href="/count/{drawer.id}">
      if drawer.stage is :counting { "Count {drawer.drawer}" } else { "Recount {drawer.drawer}" }
    </a>
  </li>
}

view EarlierRow(drawer: MyDrawer) {
  <li>
    <div>
      <a href="/count/{drawer.id}">{drawer.drawer}</a>
      <small>{locale.date_time(drawer.started_at)}</small>
    </div>
    <StageBadge stage={drawer.stage}/>
  </li>
}
