// A month of closings, with their totals and each cashier's.
import browser
import icons { Icon }
import locale
import time { YearMonth }
import ../../share/drawers { drawer_key }
import ../../src/account
import ../../src/history
import ../../src/summaries { Summary }
import ./cash_views { Stat, dollars }
import ./history_tables { CashiersTable, ClosingsTable }
import ./layout { Shell }
import ./spreadsheet
import ./totals

view HistoryScreen(month: YearMonth? = none) at "/history" in Shell {
  live me = await Server.account.me()
  var today = locale.local_date(Clock.now()) else time.date(Clock.now())

  <title>"History"</title>
  if @me.role is :cashier {
    <h1>"Only supervisors can see the history."</h1>
  } else if @me.has_drawer_to_count {
    <h1>"Finish counting your own drawer first."</h1>
  } else {
    <Month month={month else @today.year_month()}/>
  }
}

view Month(month: YearMonth) {
  live next = month.plus_months(1) else month
  live listed = Server.history.between(start_of(month), start_of(@next))
  live found = @listed.map(it => with_one_spelling(it))

  <header>
    <h1>"{locale.month_name(month.month)} {month.year}"</h1>
    <div class="row">
      <a
        class="button icon"
        href="/history?month={month.plus_months(-1) else month}"
        aria-label="Earlier month"
      >
        <Icon name={icons.chevron_left}/>
      </a>
      <a class="button icon" href="/history?month={@next}" aria-label="Later month">
        <Icon name={icons.chevron_right}/>
      </a>
      <button
        disabled={@found?.is_empty() != false}
        on.click={Files.download(File([spreadsheet.of(@found else [])], "closings-{month}.csv"))}
      >
        <Icon name={icons.download}/>
        "Download"
      </button>
    </div>
  </header>
  match @found {
    some([]) => <p class="empty">"No closing was started in this month."</p>
    some(closings) => <Report closings={closings}/>
    none => <p class="muted">"Loading…"</p>
  }
}

view Report(closings: List<Summary>) {
  live sums = totals.add_up(closings)

  <dl class="stats">
    <Stat label="Deposits" figure={dollars(@sums.deposits)}/>
    <Stat label="Counts that balanced" figure="{@sums.balanced} of {@sums.counts}"/>
    <Stat label="Short" figure={dollars(@sums.short)}/>
    <Stat label="Over" figure={dollars(@sums.over)}/>
  </dl>
  <section><h2>"By cashier"</h2><CashiersTable closings={closings}/></section>
  <section><h2>"Every closing"</h2><ClosingsTable closings={closings}/></section>
}

// Spells each drawer as its latest closing does, which is listed first, so that a filter finds all
// of its closings.
fn with_one_spelling(closings: [Summary]) -> List<Summary> {
  var spellings = Map<Text, Text>()
  closings.map(it => Summary {
    ..it,
    drawer: spellings.get_or_insert(drawer_key(it.drawer), it.drawer),
  })
}

// Midnight on the month's first day, where this device is, or in UTC if it doesn't know.
fn start_of(month: YearMonth) -> Moment {
  midnight = time.TimeOfDay.read("00:00") else panic("that's a time")
  in_utc = time.parse("{month.first_day()}T00:00:00Z") else panic("that's a moment")
  locale.moment_at(month.first_day(), midnight) else in_utc
}
