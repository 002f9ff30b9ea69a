// Stops a supervisor once for what others have done since she opened the review.
//
// `calls.deciding_on` won't do, since it takes whatever comes with the reply to a save for her own
// change. So a decision is sent with how much of others' work she has been told of, and the server
// refuses it if there's more. Only that refusal counts as telling her.
import calls { CallError, Seen }
import ../../src/review { Custody, Standing }

pub helper stopping_once<T: Owned + Copy + Equal>(shown: T) {
  pub var told = shown  // as it was when she opened the review, or was last stopped
  var stops = 0

  // A form passes its failure through this.
  pub fn refused(error: CallError) -> never {
    if error.code == "changed_elsewhere" { @stops += 1 }
    fail error
  }

  // In `refused`, `shown` doesn't yet have what came with the refusal.
  task tell {
    run while @stops > 0
    restart on @stops

    @told = shown
  }
}

// A note, a total or a check stops her checking or signing off.
pub fn for_review(shown: Standing, told: Standing) -> Seen<Standing> {
  resting_on(Standing { ..shown, entries_by_others: told.entries_by_others })
}

// A total, a handover or a first count stops her canceling.
pub fn for_canceling(shown: Standing, told: Standing) -> Seen<Standing> {
  resting_on(Standing {
    ..shown,
    stage: told.stage,
    entries_by_others: told.entries_by_others,
    handovers_by_others: told.handovers_by_others,
  })
}

pub fn for_handover(shown: Custody, told: Custody) -> Seen<Custody> {
  resting_on(Custody { ..shown, handovers_by_others: told.handovers_by_others })
}

fn resting_on<T: Owned + Copy>(value: T) -> Seen<T> {
  // allow(unchecked-edit): the parts that come from `told` don't follow a refresh.
  Seen.of(value)
}
