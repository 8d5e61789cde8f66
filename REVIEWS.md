# Reviews

## 2027-01-08, of bc63f92

**No bug was found.**

### What was tried, on the built server

- 200 random runs of about 400 steps, beside a separate model. They mixed selections, 2,089
  replacements, cancels, voids, turns by hand, logs, swaps, offers, exemptions, leavers and changes of
  rules. Every line, standing and refusal matched, and survived a kill and a restart.
- Replacing, completing and canceling one turn at once. Repeated idempotency keys, at once and after a
  restart. A stranger, a plain nurse, another unit's ids and cursors, and `UNIT_CREATORS`.
- Blank, long and odd notes, years 0000 to 9999, 600 time zones, the longest log, and README.md's example.
- Data saved by ec3fc18 and by 26c4e41. It opened, and its turns could be replaced and voided.
- A data folder behind a link, a second server on it, and a journal cut short. The cut is refused, or
  logged and dropped if it's in the last write before a kill.
- 499 nurses with a year of day shifts. The slowest selection took 129 ms. One turn was passed down a
  line of 200, with kills on the way, and nothing was lost or done twice.

### For the owner to decide

Each of these was seen. They follow a ticket, README.md or NOTES.md, but could hurt someone. Turns are
floats, and Ann, Bo, Cy and Di were hired in that order.

1. **Should logged turns and turns by hand leave a nurse on leave with turns to make up?** Use
   `fewest_recent`, and exempt Ann for 12 days off the roster. Then log six turns each for Bo and Cy on
   those days, or give them by hand. When Ann is back, she's chosen six shifts running. You called that a
   debt when selections caused it, and accepted it for volunteers. Starting from a paper log brings it on.
2. **Should two selections on a shift pass turns to each other's replaced nurses?** One sends Bo, and a
   second sends Cy. Replacing Bo sends Di. Replacing Cy then sends Bo, who has just been found unable to
   go. A new selection chooses him again too.
3. **Should a shift that's already short allow a replacement?** Bo is sent, and Ann, the only `ecmo`, is
   skipped and then calls in sick. Replacing Bo gets `no_replacement`, though sending Cy would cost no
   skill. The way round, canceling Bo's turn and sending Cy by hand, cancels the selection and so erases
   Ann's debt. This is NOTES.md's second open question.
4. **Should a skipped nurse be next once she can be spared?** Ann and Bo have `ecmo`, and one must stay. A
   selection of two sends Ann and Cy, and skips Bo. Replacing Ann sends Di. Replacing Di gets
   `no_replacement`, while the shift's order shows Bo first, owing a turn and with no `likely_skip`.
5. **Should a replacement on an old shift pay today's debt?** Ann is skipped as essential today. A turn
   from a week ago is still `assigned`, and replacing its nurse gives it to Ann as `owed_turn`. Her debt is
   gone, though she has floated nowhere since.
6. **Should a default exemption cover the night shift that's under way?** One with no `from` that's entered
   at 2 a.m. starts on the new date, and the night shift has the old one. A selection made straight
   afterward on that shift still sends her.
7. **In a shared rotation, should an exemption from floating also spare her staying home?** Ann is exempt
   only from floats. Over 20 shifts of alternating kinds, Bo floats 10 times, Cy stays home 10 times, and
   Ann never stays home, since each waived float moves her back.
8. **Should a waived turn be lost when a second selection still stands?** Ann is exempt. One selection
   waives her turn and sends Bo, and a second sends Cy. Canceling Bo's turn leaves Ann first in line with
   nothing waived, though Cy, who was behind her, goes.
9. **Should removing someone from the staff be undoable?** After one `DELETE`, her history gets 404. Adding
   her again starts her with no turns and no debt.
10. **Should a nurse's own swap be able to leave a shift short?** Bo alone records that he works in two days
    in place of Ann, the only `ecmo`. It gets 201, and only the shift's `shortfalls` shows the harm.
11. **Should an essential volunteer owe once a replacement passes her?** Ann, who is due first and is
    essential, volunteers, and so does Di. Di is sent, and Ann owes nothing. Replacing Di sends Bo, and Ann
    still owes nothing, though she stays first in line.

You've already accepted these two limits. This is what they cost:
- Once Ann, Bo and Cy all hold turns for tomorrow, today's day, evening and night selections all send Ann.
- With 20 of 60 nurses wanted and 12 tight skills, the search gave up on 7 of 12 shifts. Each time, 1 to 4
  more nurses could safely have gone.
