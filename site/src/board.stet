// The supervisors' first screen, with every closing that isn't finished.
import icons { Icon }
import widgets/relative_time { RelativeTime }
import ../../src/board
import ../../src/summaries { Summary }
import ./cash_views { StageBadge, closing_address, dollars, over_or_short, tone }
import ./start_dialog { StartDialog }

pub view Board() {
  live unfinished = Server.board.open_closings()
  var is_starting = false

  <header>
    <h1>"Closings"</h1>
    <button class="primary" on.click={@is_starting = true}>
      <Icon name={icons.plus}/>
      "Start a closing"
    </button>
  </header>
  if @unfinished is some(closings) {
    <Tiles
      id="to-review"
      title="Waiting for review"
      empty="No count is waiting for you."
      closings={closings.filter(it => it.stage is :to_review)}
    />
    <Tiles
      id="under-way"
      title="Being counted"
      empty="No drawer is being counted."
      closings={closings.filter(it => it.stage.is_under_way())}
    />
  }
  if @is_starting { <StartDialog on.close={@is_starting = false}/> }
}

view Tiles(title: Str, empty: Str, closings: List<Summary>, ...section) {
  <section ...>
    <h2>{title}</h2>
    if closings.is_empty() {
      <p class="empty">{empty}</p>
    } else {
      <ul class="tiles">
        for closing in closings { <ClosingTile closing={closing}/> }
      </ul>
    }
  </section>
}

view ClosingTile(closing: Summary) {
  <li class="card tile">
    <div class="row">
      <h3>
        <a class="covers" href={closing_address(closing.id, closing.is_mine)}>{closing.drawer}</a>
      </h3>
      <span class="end"><StageBadge stage={closing.stage}/></span>
    </div>
    if closing.figures is some(figures) {
      <p class="result {tone(figures.difference)}">{over_or_short(figures.difference)}</p>
      <p class="deposit">"{dollars(figures.deposit)} to deposit"</p>
    }
    <p>
      {closing.cashier}
      <small class="muted">"Started " <RelativeTime at={closing.started_at} is_past={true}/></small>
    </p>
  </li>
}
