// Leads a cashier through one drawer, a step at a time.
import locale
import ../../share/cash { Denomination }
import ../../src/counting { Step }
import ./count_form { CountForm }
import ./layout { Shell }
import ./set_aside { SetAside }

view SheetScreen(id: Text) at "/count/{id}" in Shell {
  live sheet = await Server.counting.sheet(id)

  <title>"Closing {@sheet.drawer}"</title>
  <header id="top">
    <hgroup>
      <h1>{@sheet.drawer}</h1>
      <p>{locale.moment_date(@sheet.started_at, :full)}</p>
    </hgroup>
    if @sheet.step is not :canceled { <Progress step={@sheet.step}/> }
  </header>
  match @sheet.step {
    :count => {
      <p class="lead">
        "Count every pile, and enter how many pieces it has. You'll see the expected total once your count is final."
      </p>
      <CountForm
        key={@sheet.handover_count}
        round={:count}
        draft_name={count_draft_name(@sheet.handover_count)}
        denominations={Denomination.all}
        on.send={
          await Server.counting.count(id, value)
          Window.scroll_into_view("top")
        }
      />
    }
    :recount(asked) => {
      <p class="alert warning" role="status">
        "That doesn't match yet, which is often just a slip. Please count {recount_subject(asked)} again from the start. Your count is then final."
      </p>
      <CountForm
        round={:recount}
        draft_name="recount"
        denominations={asked}
        on.send={
          await Server.counting.recount(id, value)
          Window.scroll_into_view("top")
        }
      />
    }
    :set_aside(outcome) => <SetAside id={id} outcome={outcome}/>
    :canceled => {
      <p class="empty">"A supervisor has canceled this closing, so there's nothing to count."</p>
      <a href="/">"Back to your drawers"</a>
    }
  }
}

// A drawer that's handed back has been in other hands, so what she typed before mustn't return.
fn count_draft_name(handover_count: Int) -> Text {
  if handover_count == 0 { "count" } else { "count after handover {handover_count}" }
}

fn recount_subject(asked: [Denomination]) -> Text {
  if asked.size == Denomination.all.size { return "the whole drawer" }
  if asked.size == 1 { "this pile" } else { "these {asked.size} piles" }
}

view Progress(step: Step) {
  live current = match step {
    :count => 0
    :recount(_) => 1
    else => 2
  }

  <ol class="progress" aria-label="Steps">
    for i, label in ["Count", "Confirm", "Set aside"] key i {
      <li aria-current={if i == @current { "step" }} class.done={i < @current}>
        {label}
      </li>
    }
  </ol>
}
