// Past closings, for supervisors.
import server/backend { Staff, User }
import ./access
import ./state { State }
import ./summaries
import ./summaries { Summary }

// The closings that were started in this time, newest first. The page works out the two moments,
// since it knows the store's time zone.
export query between(staff: Staff, db: State, from: Moment, before: Moment) -> List<Summary> {
  // Whoever gets past the first line meets this condition, but a proof can't see into `of_staff`.
  claim if succeeds and access.may_see_others_totals(db, User.of_staff(staff)) {
    every listed in result {
      db.closings.row(listed.id) is some(saved) and summaries.is_marked_right(listed, db, saved)
    }
  }

  access.check_done_counting(db, staff)  // or the month would be added up without its figures
  newest_first = db.closings.all_by(it => it.started).from(from).before(before).reversed()
  summaries.of_each(db, staff, newest_first.to_list())
}
