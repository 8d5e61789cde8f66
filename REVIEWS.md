# Reviews

## 2027-01-08, of bc63f92

**No bug was found.**

### What was tried, on the built server

- 200 random runs of about 400 steps, beside a separate model. They mixed selections, 2,089
  replacements, cancels, voids, turns by hand, logs, swaps, offers, exemptions, leavers and changes of
  rules. Every line, standing and refusal matched, and survived a kill and a restart.
- Replacing, completing and canceling one turn at once. Repeated idempotency keys, at once and after a
  restart. A stranger, a plain nurse, another unit's ids and cursors, and `UNIT_CREATORS`.
- Blank, long and odd notes, years 0000 to 9999, 600 time zones, the longest log, and README.md's example.
- Data saved by ec3fc18 and by 26c4e41. It opened, and its turns could be replaced and voided.
- A data folder behind a link, a second server on it, and a journal cut short. The cut is refused, or
  logged and dropped if it's in the last write before a kill.
- 499 nurses with a year of day shifts. The slowest selection took 129 ms. One turn was passed down a
  line of 200, with kills on the way, and nothing was lost or done twice.

### For the owner to decide

Each of these was seen. They follow a ticket, README.md or NOTES.md, but could hurt someone. Turns are
floats, and Ann, Bo, Cy and Di were hired in that order.

1. **Should logged turns and turns by hand leave a nurse on leave with turns to make up?** Use
   `fewest_recent`, and exempt Ann for 12 days off the roster. Then log six turns each for Bo and Cy on
   those days, or give them by hand. When Ann is back, she's chosen six shifts running. You called that a
   debt when selections caused it, and accepted it for volunteers. Starting from a paper log brings it on.
2. **Should two selections on a shift pass turns to each other's replaced nurses?** One sends Bo, and a
   second sends Cy. Replacing Bo sends Di. Replacing Cy then sends Bo, who has just been found unable to
   go. A new selection chooses him again too.
3. **Should a shift that's already short allow a replacement?** Bo is sent, and Ann, the only `ecmo`, is
   skipped and then calls in sick. Replacing Bo gets `no_replacement`, though sending Cy would cost no
   skill. The way round, canceling Bo's turn and sending Cy by hand, cancels the selection and so erases
   Ann's debt. This is NOTES.md's second open question.
4. **Should a skipped nurse be next once she can be spared?** Ann and Bo have `ecmo`, and one must stay. A
   selection of two sends Ann and Cy, and skips Bo. Replacing Ann sends Di. Replacing Di gets
   `no_replacement`, while the shift's order shows Bo first, owing a turn and with no `likely_skip`.
5. **Should a replacement on an old shift pay today's debt?** Ann is skipped as essential today. A turn
   from a week ago is still `assigned`, and replacing its nurse gives it to Ann as `owed_turn`. Her debt is
   gone, though she has floated nowhere since.
6. **Should a default exemption cover the night shift that's under way?** One with no `from` that's entered
   at 2 a.m. starts on the new date, and the night shift has the old one. A selection made straight
   afterward on that shift still sends her.
7. **In a shared rotation, should an exemption from floating also spare her staying home?** Ann is exempt
   only from floats. Over 20 shifts of alternating kinds, Bo floats 10 times, Cy stays home 10 times, and
   Ann never stays home, since each waived float moves her back.
8. **Should a waived turn be lost when a second selection still stands?** Ann is exempt. One selection
   waives her turn and sends Bo, and a second sends Cy. Canceling Bo's turn leaves Ann first in line with
   nothing waived, though Cy, who was behind her, goes.
9. **Should removing someone from the staff be undoable?** After one `DELETE`, her history gets 404. Adding
   her again starts her with no turns and no debt.
10. **Should a nurse's own swap be able to leave a shift short?** Bo alone records that he works in two days
    in place of Ann, the only `ecmo`. It gets 201, and only the shift's `shortfalls` shows the harm.
11. **Should an essential volunteer owe once a replacement passes her?** Ann, who is due first and is
    essential, volunteers, and so does Di. Di is sent, and Ann owes nothing. Replacing Di sends Bo, and Ann
    still owes nothing, though she stays first in line.

You've already accepted these two limits. This is what they cost:
- Once Ann, Bo and Cy all hold turns for tomorrow, today's day, evening and night selections all send Ann.
- With 20 of 60 nurses wanted and 12 tight skills, the search gave up on 7 of 12 shifts. Each time, 1 to 4
  more nurses could safely have gone.

## 2027-01-08, of 17c6032

A second review of the same code, looking where the first didn't. **One bug was found.** It's minor, since
it takes a very large shift and loses nothing.

### Bug: a selection within the limits gets 422 `over_cpu`

**Input.** Require three nurses for each of 30 skills, `s0` to `s29`. Add 200 nurses, who all have `s0` to
`s19`, and each a different five of the rest. In Python, their skills in the order of hiring are:

    [[f"s{j}" for j in (*range(20), *five)] for five in itertools.combinations(range(20, 30), 5)][:200]

Put them all on today's day shift, and ask for a selection with `{"kind":"float","count":200}`.

**The right answer** is 201, with those who can be spared in `going`, and the other places `unfilled`.
README.md says that a selection is made whenever the shift is no later than tomorrow's and has the required
skills, and that a search which gives up answers with `"exhaustive":false`.

**The program** answered 422 `over_cpu` after a second, each time, and sent nobody. Another unit's write
waited for that second. Counts of 195 to 199 were refused too, and 194 was filled in 0.1 s. Asking for
everyone also failed with just the first 120 nurses on the roster.

Where it starts depends on the machine's speed. With random skills (each held by 72% of 200 nurses, and
five of each required), 89 of 343 rosters failed, though one of those passed on a later try. No roster of 100
or fewer failed, and the slowest of 60 took 0.16 s.

### What else was tried, on the built server

- 1,500 random shifts of 14 nurses, some with a skill listed twice. Each group matched trying every one.
- Ten years of three shifts a day for 120 nurses, where the slowest selection took 42 ms. Nearly 14 years
  for 499 nurses, with 200 on a shift and most of them owing. None was refused, but they reached 0.87 s,
  which is near the limit above. That data reopened in 5 s.
- A real midnight in the unit's time zone, for completing, selecting, swaps, logs and default exemptions.
- A full disk, by a limit on file size. Writes got 507 and saved nothing, and worked once there was room.
- 600 races of two selections, a turn by hand, an exemption, a swap, a log and an offer on one shift.
- Paging through 250 units, and through a history with a restart between pages. The limits of 50 units,
  200 selections, 500 swaps and 10,000 staff with leavers.
- Partial, null, misspelled and repeated fields in a `PATCH`, and odd dates. Account names that look alike,
  logging out across a restart, removing the last manager, and a demoted manager's repeated key.

### For the owner to decide

These go on from the list above, with the same nurses. Each was seen.

12. **Should changing `shared_rotation` bring back a debt that's been paid?** In a shared rotation, Ann is
    skipped for a float, and next day stays home as `owed_turn`. The manager turns sharing off. Ann owes
    for that same skip again, and is sent as `owed_turn` a second time. Turning sharing on can clear a
    float that she owes. All of the history is read under today's rules, and no document says so.
13. **Should an essential nurse make up every turn under `fewest_recent`?** Ann is the only `ecmo` for 18
    shifts. Once she can be spared, she floats six shifts running. NOTES.md says that she owes one turn,
    and names only new hires and absent nurses as having to catch up.
14. **Should a day nurse on leave have turns waived by the night shift?** Use `fewest_recent`, and exempt
    Ann for 30 days. Her three colleagues float 10 times each, and two night nurses 15 times each. She has
    15 waived, so her colleagues take all of the first 15 floats after she's back.
15. **Should colleagues see an exemption months ahead?** Cy has one for 12 weeks, starting in six months.
    Bo finds its first and last days from `likely_skip` in the order for future dates. He can't read the
    reason, but such dates can suggest it.
16. **Should a nurse's swaps be able to erase a colleague's offer?** Di offers to stay home tomorrow. Bo
    alone swaps in for her and back again. Her offer is gone, and Cy is sent home. If he does that 250
    times, even a manager can't record a swap on that shift.
17. **Should a leaver's exemptions be kept where nobody can list them?** Their reasons may be medical, and
    stay stored. The manager's list gets 404, so she can delete one only if she kept its id.
18. **Should a stranger be able to spoil a retry?** Eve manages another unit, and adds our charge nurse's
    account to it and then removes it. His retry of an earlier selection then gets 409 `already_done` in
    place of the names. Nothing is done twice. `UNIT_CREATORS` limits who can do this.
