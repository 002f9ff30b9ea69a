// The page's half of stopping a supervisor once. src/stops.stet says what stops each action.
//
// `calls.deciding_on` won't do, since it takes whatever comes with the reply to a save for her own
// change. So an action is sent with how much of others' work she has been told of, and the server
// refuses it if there's more. Only that refusal counts as telling her.
import calls { CallError, Seen }
import ../../src/stops { Basis }

pub helper stopping_once(latest: Basis) {
  var told_of = latest.by_others  // as it was when she opened the review, or was last stopped
  var stops = 0

  // A form sends this with its action.
  pub fn seen() -> Seen<Basis> {
    // allow(unchecked-edit): `told_of` doesn't follow a refresh.
    Seen.of(Basis { ..latest, by_others: @told_of })
  }

  // A form passes its failure through this.
  pub fn refused(error: CallError) -> never {
    if error.code == "changed_elsewhere" { @stops += 1 }
    fail error
  }

  // In `refused`, `latest` doesn't yet have what came with the refusal.
  task tell {
    run while @stops > 0
    restart on @stops

    @told_of = latest.by_others
  }
}
