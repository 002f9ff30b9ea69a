// One closing of one drawer, as it's saved.
import ../share/cash { Denomination, PartialTally, Tally }
import ../share/money { ChangeAmount, DrawerTotal }
import ../share/stages { Stage }
import ./change { Split }

pub type DrawerName = Text
  where not it.is_blank() and it.char_count() <= 40, "Name the drawer, in up to 40 characters."

pub type Note = Text where it.char_count() <= 1_000, "Keep the note to 1,000 characters."

// Who did something, and when.
pub data Stamp { person_id: Text, at: Moment }

// `asked` is what she then had to recount, which is nothing if the count matched.
pub data FirstCount { tally: Tally, at: Moment, asked: List<Denomination> }

// The split is saved, so that the record stays what she was told to do.
pub data FinalCount { tally: Tally, at: Moment, split: Split }

// A supervisor's own count of some of the piles. `split` is how the whole drawer was then divided.
pub data Check {
  found: PartialTally,
  reason: Note,  // for supervisors only
  by: Stamp,
  split: Split,
}

// A supervisor gave the drawer to another cashier.
pub data Handover { from_id: Text, to_id: Text, by: Stamp }

pub type Verdict = signed_off | canceled
pub data Ending { verdict: Verdict, by: Stamp, note: Note }

// What a closing's record lists. A total is the first one, or a correction of it.
pub type Event = total | handover | first_count | recount | check | ending

// The expected total isn't in here, so that a Closing can't give it away.
pub data Closing {
  drawer: DrawerName,
  cashier_id: Text,  // whoever has it now
  started: Stamp,
  change_wanted: ChangeAmount,
  first_count: FirstCount? = none,
  final_count: FinalCount? = none,
  cashier_note: Note = "",
  ending: Ending? = none,
  checks: List<Check> = [],              // oldest first
  handovers: List<Handover> = [],        // oldest first
  change_corrected_by: List<Text> = [],  // each correction's author, so that they never count it
  note_count: Int = 0,                   // how often her note has changed, even back again

  // Its events as they happened, which their times can't settle, since the clock may be set back.
  // It lacks any that were saved before this was recorded.
  order: List<Event> = [],
}

pub fn Closing.stage(self) -> Stage {
  match @ending?.verdict {
    some(:signed_off) => :signed_off
    some(:canceled) => :canceled
    none if @final_count is not none => :to_review
    none if @first_count is not none => :recounting
    none => :counting
  }
}

// Whether this person has or had the drawer, or started, handed over, checked or ended the closing.
pub fn Closing.mentions(self, person_id: Str) -> Bool {
  @cashier_id == person_id
    or @started.person_id == person_id
    or @handovers.any(
      it => it.from_id == person_id or it.to_id == person_id or it.by.person_id == person_id
    )
    or @checks.any(it => it.by.person_id == person_id)
    or @ending?.by.person_id == person_id
}

// What the drawer is taken to hold, and how that's divided.
pub data CheckedCount { tally: Tally, split: Split }

// Her final count, with each checked pile replaced by its latest check.
pub fn Closing.checked_count(self) -> CheckedCount? {
  claim (result is none) == (@final_count is none)
  claim if @checks.is_empty() and @final_count is some(hers) {
    result is some(checked) and checked.tally == hers.tally and checked.split == hers.split
  }

  final_count = try @final_count
  CheckedCount {
    tally: Tally.from(it => @latest_check_of(it)?.found.of(it) else final_count.tally.of(it)),
    split: @checks.last()?.split else final_count.split,
  }
}

pub fn Closing.latest_check_of(self, pile: Denomination) -> read Check? {
  @checks.last_where(check => check.found.of(pile) is not none)
}

// The first check to change a pile is the first to differ from her count, and it stays on record.
pub fn Closing.is_changed_by_check(self) -> Bool {
  // So no check can hide a shortage, or put one on her, without this saying so.
  claim result or @checked_count()?.tally == @final_count?.tally

  @final_count is some(hers) and @checks.any(check => check.found.differs_from(hers.tally))
}

// One more check replaces its own piles and no others, and marks the closing if that changes any.
pub proof fn check_replaces_its_piles(was: Closing, now: Closing) {
  require now.final_count == was.final_count
  require now.checks.last() is some(added) and now.checks == was.checks + [added]
  claim if was.checked_count() is some(before) and now.checks.last() is some(check) {
    now.checked_count() is some(after)
      and after.tally == check.found.over(before.tally)
      and after.split == check.split
      and now.is_changed_by_check() == (was.is_changed_by_check() or after.tally != before.tally)
  }
}

// One total that a supervisor entered, at the start or as a correction.
pub data ExpectedTotal {
  amount: DrawerTotal,
  entered: Stamp,
  reason: Note = "",  // why the total was corrected to this, for supervisors only

  // Whether the first count was in. Times can't settle that, since they may tie or be set back.
  // It's none in a total that was saved before this was recorded.
  is_after_count: Bool? = none,
}

pub fn ExpectedTotal.came_after(self, first: FirstCount) -> Bool {
  @is_after_count else (@entered.at > first.at)
}

// What the drawer should hold. `earlier` has the totals that were corrected, oldest first.
pub data Expected { latest: ExpectedTotal, earlier: List<ExpectedTotal> = [] }

// Oldest first. Each but the first is a correction.
pub fn Expected.totals(self) -> List<ExpectedTotal> { @earlier + [@latest] }

// Whether this person entered or corrected the drawer's total or its change.
pub fn Closing.has_amounts_from(self, expected: Expected, person_id: Text) -> Bool {
  expected.totals().any(total => total.entered.person_id == person_id)
    or @change_corrected_by.has(person_id)
}

// The total at this place in the order that they were entered.
spec fn Expected.total_at(self, place: Int) -> ExpectedTotal { @earlier.get(place) else @latest }

// Whether any of the first `count` corrections came after the count.
spec fn Expected.has_late_among(self, count: Int, first: FirstCount) -> Bool {
  any place in 1..=count { @total_at(place).came_after(first) }
}

pub spec fn Expected.is_corrected_since(self, first: FirstCount) -> Bool {
  @has_late_among(@earlier.size, first)
}

// The total that stood at the first count, or none if there's been no correction since that count.
pub fn Expected.replaced_since(self, first_count: FirstCount?) -> DrawerTotal? {
  claim (result is not none) == (first_count is some(first) and @is_corrected_since(first))
  claim if first_count is some(first) {
    every place, total in @earlier {
      if @total_at(place + 1).came_after(first) and not @has_late_among(place, first) {
        result == total.amount
      }
    }
  }

  claim if first_count is some(first) and result is not none {
    any place in 0..@earlier.size {
      @total_at(place + 1).came_after(first) and not @has_late_among(place, first)
    }
  }

  first = try first_count
  totals = @totals()
  for i in 1..totals.size {
    if totals[i].came_after(first) { return totals[i - 1].amount }
  }

  none
}

// One more correction after the count leaves the total that stood at that count on show.
pub proof fn late_correction_keeps_first_total(was: Expected, now: Expected, first: FirstCount) {
  require now.earlier == was.earlier + [was.latest] and now.latest.came_after(first)
  claim now.replaced_since(first) == (was.replaced_since(first) else was.latest.amount)

  prove every place in 0..=was.earlier.size { now.total_at(place) == was.total_at(place) }
  prove every count in 0..=was.earlier.size {
    now.has_late_among(count, first) == was.has_late_among(count, first)
  }
}
