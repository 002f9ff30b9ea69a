// The supervisors' first screen, with every closing that isn't finished.
import icons { Icon }
import widgets/relative_time { RelativeTime }
import ../../src/board { Summary }
import ./start_dialog { StartDialog }

pub view Board() {
  live closings = Server.board.open_closings()
  var is_starting = false

  <header>
    <h1>"Closings"</h1>
    <button class="primary" on.click={@is_starting = true}>
      <Icon name={icons.plus}/>
      "Start a closing"
    </button>
  </header>
  if @closings?.size == 0 { <p class="empty">"No drawer is being counted."</p> }
  <ul class="tiles">
    for closing in @closings else [] { <ClosingTile closing={closing}/> }
  </ul>
  if @is_starting { <StartDialog on.close={@is_starting = false}/> }
}

view ClosingTile(closing: Summary) {
  <li class="card tile">
    <h3>{closing.drawer}</h3>
    <p class="muted">
      "{closing.cashier} · started "
      <RelativeTime at={closing.started_at} is_past={true}/>
    </p>
  </li>
}
