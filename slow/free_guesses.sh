#!/bin/sh
# Plants each known way to give a cashier free guesses in a copy of the project, and fails unless
# the gate refuses it for the right reason. Run it after changing main.stet's claims or blindness.*.
#
# These ways are refused, under any name and in any file:
# - Calling `count`, the sheet or a review on a copy of the data. The compiler keeps those calls to
#   counting.stet, board.stet, history.stet and review.stet, and a test fails until each export
#   there has a case in blindness.stet, or is listed as one that the compiler keeps from a total.
# - Comparing the sealed total with a guess. Only `board.start` and `review.correct` may seal one.
# - Trying a count against the saved rules, since nothing may skip their proof.
#
# These aren't caught, unless the test with two totals in access.tests happens to see them:
# - Code in `board.start` that compares a sealed total, or copies the one that was entered somewhere
#   that the cashier can read.
# - An export that tells her by a panic, by how long it takes, or by something outside the three
#   tables, such as a mail or her account.
# - Code that reads the data folder's files, or measures a sealed row without opening it.
# - An edit to the checks themselves, such as a new exception in main.stet, or a case in
#   blindness.stet that doesn't make its call.
cd "$(dirname "$0")/.." || exit
project=$PWD
copy=$(mktemp -d)
trap 'rm -rf "$copy"' EXIT
status=0

# plant FILE IMPORTS EXPORT adds an export to src/FILE.stet in a fresh copy, and serves that file.
plant() {
  cd "$project" && rm -rf "$copy/app" && mkdir "$copy/app" || exit
  cp -R package.stet proofs saved share site src test "$copy/app" && cd "$copy/app" || exit
  touch "src/$1.stet"
  { printf '%b\n' "$2"; cat "src/$1.stet"; printf '\n%s\n' "$3"; } > planted
  mv planted "src/$1.stet"
  grep -q " $1.add_routes" src/routes.stet || sed -i \
    -e "s|^import ./review\$|&\nimport ./$1|" \
    -e "s|^  review.add_routes.*|&\n  $1.add_routes(edit router)|" src/routes.stet
}

# refused TITLE WORDS COMMAND… runs a part of the gate, which has to fail and print those words.
refused() {
  title=$1 words=$2
  shift 2
  if ! "$@" > "$copy/log" 2>&1 && grep -qF -- "$words" "$copy/log"; then
    echo "refused: $title"
  else
    echo "NOT REFUSED AS EXPECTED: $title"
    cat "$copy/log"
    status=1
  fi
}

# dry_run NAME FUNCTION
dry_run() {
  echo "export mutation $1(user: User, edit db: State, edit tx: Tx, id: Text, counted: Tally) -> Bool {
  var trial = copy db
  // allow(lost-edit): a dry run
  $2(user, edit trial, edit tx, id, counted)
  trial.closings.get(id)?.final_count is not none
}"
}

# comparison NAME
comparison() {
  echo "export query $1(user: User, db: State, id: Text, guess: DrawerTotal) -> Bool {
  closing = access.own_closing(db, user, id)
  db.expected.get(id) == Private(id, Expected { latest: ExpectedTotal { amount: guess, entered: closing.started } })
}"
}

basics='import server/backend { Tx, User }\nimport ./state { State }'
to_count="$basics\nimport ../share/cash { Tally }\nimport ./counting"
to_seal='import server/private_rows { Private }\nimport ../share/money { DrawerTotal }
import ./closing { Expected, ExpectedTotal }'

plant counting "" "$(dry_run would_match count)"
refused "would_match" '"sheet", "would_match"]' stet test src/blindness.tests
sed -i -e 's/^pub type CashierCall = /&would_match | /' \
  -e 's/^    :mine => .*/&\n    :would_match => is_alike(db, hidden_id, other, (edit it) => counting.would_match(user, edit it, edit tx, id, again))/' \
  src/blindness.stet
# This searches as long as the gate does. The quick search may give up before it finds the guess.
refused "would_match, once it has a case in the proof" "call = :would_match" \
  stet prove --thorough cashier_calls_ignore_hidden_total

plant preview "$to_count" "$(dry_run balances counting.count)"
refused "would_match, renamed in a new file" "never uses count" stet check

plant counting "$to_seal" "$(comparison is_total)"
refused "is_total" "never uses Private.new" stet check

plant preview "$basics\n$to_seal\nimport ./access" "$(comparison fits)"
refused "is_total, renamed in a new file" "never uses Private.new" stet check

plant preview "$to_count" '
export mutation peek(user: User, edit db: State, edit tx: Tx, id: Text, again: Tally) -> Bool {
  var trial = copy db
  counting.recount(user, edit trial, edit tx, id, again)
  counting.sheet(user, trial, id).step is :set_aside(outcome) and outcome.expected == again.total()
}'
refused "her sheet, after a recount on a copy" "never uses expected" stet check

plant review 'import ../share/money { Usd }' '
export query peek(staff: Staff, db: State, id: Text) -> Usd {
  var trial = copy db
  _ = trial.closings.update(id, closing => { closing.cashier_id = "" })
  record(staff, trial, id).amounts.expected
}'
refused "the record, from a copy in which it isn't her drawer" '"peek", "record"' \
  stet test src/blindness.tests

plant preview "$basics\nimport ../share/cash { Tally }\nimport ./closing { FirstCount }" '
export mutation try_rules(_: User, edit db: State, edit tx: Tx, id: Text, counted: Tally) {
  first = FirstCount { tally: counted, at: tx.now, asked: [:twenty] }
  _ = db.closings.update(id, closing => { closing.first_count = first })
  tx.skip_proof()
  tx.dry_run()
}'
refused "a dry run against the saved rules" "never uses Tx.skip_proof" stet check

exit $status
