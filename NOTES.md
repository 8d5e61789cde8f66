# Notes

## Open questions about the spec

None.

## Rules that must always hold

1. A selection never leaves my shift below its required skills, and a swap that a nurse records never
   takes a required skill that a shift can't spare.
2. If a selection or a replacement skips me as essential, I couldn't be spared. If my own turn had come, I
   still owe it, until I take it or the selection is canceled. But I never owe a turn for a skip that my
   exemption covers.
3. While I'm exempt, I'm never sent away and I build up no debt, whether or not I'm on the roster. A
   colleague's turn by hand or from a log waives mine just as a selection would.
4. Each turn that I complete counts once, and a canceled or voided one never counts. However they were
   recorded, I never have two turns that count on one shift. A waived turn isn't one of those.
5. I'm sent away, or come to owe a turn, only if I'm present. I never go ahead of someone who is due before
   me, unless the selection says why they were skipped or has already chosen them, or a turn by hand has a
   note and names them. Even that never takes a required skill that my shift can't spare. A logged turn
   records the past, and sends nobody away.
6. A canceled selection leaves everyone standing as if it had never been made.
7. Only a manager can undo my completed turn, and everyone then stands as if it had been canceled instead.
8. A replacement changes who goes, and never how many. Once I've been replaced, that selection never sends
   me again.
9. Only my unit can see its records. Only its managers set rules and exemptions or log turns, and only
   they and its charge nurses send people away.
10. Once a shift's date has come, or while it has a selection or a turn that isn't canceled, only a
    charge nurse or a manager changes its roster.
11. Only I and my unit's managers can learn why I'm exempt.
12. If I can log in with a name, my manager can put me on the staff by that name, and that lets in my
    account and no other. A change to my name, role or skills never changes which account is mine.
13. When I, the operator, name who may create units, nobody else can create one.

## Other rules

- A waived turn pays no debt. A turn that's owed from before an exemption's first date is still owed
  after it.
- A selection keeps `owes_turn:true`, and a history `deferred`, for a skip that an exemption later covers.
  Only the standing says what's owed now.
- When places are left unfilled, every essential nurse who was present owes a turn, even if nobody goes.
- A replacement's turn and skips count as given when it's made, and not when its selection was. So its
  turn pays a debt from in between, and a turn from in between on an earlier shift doesn't pay its debts.
- A nurse whose turn was waived can get a real one on that shift, if it's of the other kind or the
  exemption has been deleted, and their standing then shows both. If they weren't in `skipped`, since they
  were absent, a replacement in the same selection can give it.
- A void can't be undone, but the nurse can be given a turn on that shift again. Canceling a voided turn
  gets 200 and changes nothing.
- A turn by hand has `passed_over` from the line for its kind, including any who are exempt or
  essential, but nobody who is absent.
- A turn by hand or from a log waives turns even on a shift that's below a minimum. It goes by the line as
  it stands when it's recorded, which counts turns and debts from later shifts.
- A nurse who has several skills counts toward each minimum. To keep a charge nurse on the unit,
  require a skill such as `charge`.
- The nurse who is first in line is skipped as essential if keeping them lets more places be filled.
- A second selection on a shift sends that many more. It doesn't replace the first.
- Dates are in the unit's time zone, and a night shift has the date that it starts.
- A standing includes turns that are already recorded for later shifts.
- A volunteer's turn counts like any other, and pays a debt.
- Under `fewest_recent`, a new hire or someone who was absent without an exemption goes more often
  until they catch up. Under `longest_ago` they go once.
- An exempt nurse who has already been sent away from a shift can still have the other kind of turn
  waived on it, as if they were off the roster. In a shared rotation they've had their turn, so they can't.
- Two selections or other turns on a shift may each show a waived turn in a nurse's history. It counts
  once, and lasts until both are canceled or voided. A selection and its replacement both show one only if
  the nurse was absent for the first and present for the second.
- In a shared rotation, a turn that's waived for one kind moves the nurse back for both.
- A waived turn ends with what made it, even if a later selection, which didn't reach that nurse, stands.
- An exemption covers its first and last dates.
- An exempt nurse can't volunteer.
- An offer needs a place on the roster, and ends with it. Withdrawing it doesn't cancel a turn. It's
  still listed, but has no effect, once the nurse is exempt, is sent away or leaves the staff.
- After a swap, turns and debts stay with each nurse.
- A nurse's late swap gets 403 even if it would also be refused for another reason, such as `has_turn`.
  A selection that sent nobody makes a swap late like any other.
- A nurse's swap gets `below_minimum` only if neither of its shifts has another reason to refuse it.
- A nurse who has a turn on a shift can't be swapped out or taken off its roster. One whose logged
  turn is on a shift that doesn't list them can be left off its roster. If they're put or swapped on,
  they aren't present.
- While anyone has a turn on a shift, even a logged one off its roster, a swap that would leave it
  shorter of a required skill is refused, whoever records it.
- Tomorrow's order is for the same period and kind. Until that shift has a roster, it lists all of the
  staff but the managers.
- Anyone can make an account, and a manager adds an account to the staff without its consent.
  Accounts can't be deleted, and a forgotten password means linking the nurse to a new one.
- Someone who leaves the staff loses access, is no longer present on any roster, and stays in old
  selections. They can't be given a turn or have one logged, but their turns can be voided.
- A unit always keeps a manager who can log in.
- Once any unit changes an account's role, unlinks it or removes it, that account's retry of an earlier
  request gets 409 `already_done` in place of the first reply.
- A skill is up to 40 lower-case letters, digits and hyphens. A name is up to 80 characters, and an
  exemption's reason up to 200.
- An account creates at most 50 units. A unit has at most 500 staff (10,000 with those who have left),
  30 minimums and 50,000 shifts. A nurse has at most 30 skills and 100 exemptions. A shift has at most
  200 nurses, 200 selections, 500 swaps, and 200 turns by hand or from the log, counting canceled ones.
  A log that would pass that gets 409 `conflict` with no `field`, once its entries have no other fault.
- Expired exemptions count toward a nurse's 100, since they can still lift a debt. The refusal warns that
  deleting one brings back any unpaid turn that it covers.
