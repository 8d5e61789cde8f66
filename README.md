# Whose Turn to Float

An HTTP service that tells charge nurses who is due to work on another unit or stay home, while
keeping the skills that their own shift needs.

When a hospital unit has spare staff, someone must **float**, which means working on another ward, or stay
home. Either one is a **turn**. The unit's manager sets a **minimum** number of nurses for each skill that a
shift needs. The charge nurse, who runs the shift, says how many must go, and the service makes a
**selection** from those who are present.

A selection skips a nurse for one of two reasons:
- They're **essential**, because the shift would fall below a minimum without them. They still owe the turn,
  and that **debt** moves them up the line until they take one.
- They're **exempt**, because the manager has excused them for those dates. Their turn is **waived**, so they
  move back as if they had taken it, and owe nothing for it.

## Running it

    stet build
    tmp/main

The server listens on 127.0.0.1:8080 and keeps its data in `data/`. `HOST`, `PORT` and `DATA` change those,
and `HOSTS` lists the names that it answers to. Before others can reach it, say
[who may create units](#who-may-create-units).

In another shell, this sets up a unit that needs one nurse who knows ECMO, puts Ann and Bo on today's day
shift, and asks who should float:

```sh
call() { curl -s -X "$1" "127.0.0.1:8080$2" -H "Authorization: Bearer $TOKEN" --json "${3:-}"; }
field() { python3 -c "import json, sys; print(json.load(sys.stdin)['$1'])"; }

TOKEN=$(curl -s 127.0.0.1:8080/join --json '{"name":"mia","password":"a long password"}' | field token)
UNIT=/units/$(call POST /units '{"name":"ICU","time_zone":"UTC","manager_name":"Mia"}' | field id)
call PATCH $UNIT '{"minimums":[{"skill":"ecmo","count":1}]}' > /dev/null
ANN=$(call POST $UNIT/staff '{"name":"Ann","skills":["ecmo"]}' | field id)
BO=$(call POST $UNIT/staff '{"name":"Bo"}' | field id)

SHIFT=$UNIT/shifts/$(date -u +%F)/day
call PUT $SHIFT "{\"roster\":[\"$ANN\",\"$BO\"]}" > /dev/null
MADE=$(call POST $SHIFT/selections '{"kind":"float","count":1}')
echo "$MADE"
```

Ann was due first, but is the only one who knows ECMO. So Bo goes, and Ann owes a turn. This is the main
part of the reply, with the ids left out:

```json
{
  "going": [{"name": "Bo", "reason": "next_in_line", "status": "assigned"}],
  "skipped": [{"name": "Ann", "reason": "essential", "skills": ["ecmo"], "owes_turn": true}],
  "unfilled": 0
}
```

The reply also has tomorrow's likely order, with Ann at the front. Once Bo has floated, record that he did:

```sh
call POST $UNIT/selections/$(echo "$MADE" | field id)/turns/$BO/complete
```

## Whose turn it is

Those who are present line up in this order:

1. Volunteers, in the order below.
2. Those who owe a turn, with the oldest debt first.
3. Everyone else, by the unit's `turn_rules`. A tie goes to whoever was added to the staff first.

An exempt nurse always lines up with everyone else. Each nurse's place comes from their **standing**, which
is worked out from their history: their recent turns, their last one, and any debt.

| Turn rule | Default | Meaning |
|-|-|-|
| `order` | `longest_ago` | Whoever's last turn was longest ago. `fewest_recent` first compares the number of recent turns |
| `recent_days` | 90 | How many days a turn stays recent, up to 365 |
| `shared_rotation` | false | Whether floating and staying home are one line, and not two |

A selection fills as many places as it safely can, from as near the front as it can. If too few can be
spared, `unfilled` says by how many. If the shift is already below a minimum, the selection is refused.

A turn starts as `assigned`, which holds the nurse's place, and ends as `completed` or `canceled`.
Only a manager can undo a completed one, by [voiding it](#turns-that-no-selection-gave-and-mistakes).
Canceling or voiding a selection's last turn cancels the selection, which erases its debts and waived turns.

However often a nurse is skipped as essential, one turn pays the debt. That's any turn on the skip's shift
or a later one, or one on an earlier shift that's given after the skip and isn't from a log. An essential
volunteer owes a turn only if their own had come anyway.

### Exemptions

Someone on the staff who is exempt and isn't on the roster, such as a nurse on leave, has a turn
waived just when they would on it: if their place in line is ahead of the last nurse who goes, or
places are left unfilled. It shows in their history and standing, and canceling the selection undoes
it. They aren't in `skipped` or in that shift's line, and their skills count toward no minimum.
Nothing is waived for someone who is absent without an exemption, or has left the staff.

**Enter an exemption before the selections that it covers.** Selections that were already made stay
as they are, so an exemption that's entered late waives nothing for them.

A late exemption does lift a debt. A skip makes none while one of that nurse's exemptions covers the
skip's date and kind, even once it has expired, and in a shared rotation too. `owes_since` is then their
oldest unpaid skip that isn't covered. **Deleting the exemption brings the debt back,** unless a turn has
paid it.

An exemption with no `from` starts on today's date. **After midnight, that misses the night shift that's
under way,** so give yesterday's date as `from`.

Colleagues can't read an exemption's reason, but **they can work out its dates,** even months ahead, from
`likely_skip` in the order for future shifts.

### Limits that are by design

- A volunteer's turn waives nothing for an exempt nurse. They come back standing like a colleague who
  didn't volunteer, which isn't a debt, though under `fewest_recent` it can mean several turns running.
- A sick call, or a change to skills or minimums, is accepted and cancels no turn. The shift shows the
  shortfall, and the charge nurse decides whom to call back.
- Selections are meant to be made in date order. Under `longest_ago`, one that's dated before a nurse's
  last turn doesn't move them back.
- All of a history is read under today's rules. So turning `shared_rotation` off brings back a debt that a
  turn of the other kind paid, and turning it on can clear one that's owed.
- Under `fewest_recent`, a nurse who was essential for many shifts owes one turn, but has also fallen behind
  in the count. Once they can be spared, they may go several shifts running.
- Any shift can waive a turn for a nurse on leave, even one that they never work. So under `fewest_recent`, a
  day nurse can come back with more turns than the rest of the day staff, who then go until they catch up.

## When the chosen nurse can't go

A charge nurse can **replace** them while their turn is `assigned`, with a `note` like those below. Their
turn is canceled, so they're present again and keep their place and any debt. It goes to the next nurse in
that shift's line as it stands now. That nurse is added to `going` with `replaces: {nurse, by, at, note}`,
and has a turn like any other. The selection's `count` and `unfilled` stay as they were. The replaced nurse
can still be sent by another selection, or by hand.

A replacement leaves out anyone in `going`, and anyone in `skipped` who was exempt then or is now. **A nurse who was
skipped as essential is considered again.** If they go, the turn pays their debt, and they stay in `skipped`.

Anyone on the way who is essential or exempt is treated as in a selection of one. They owe the turn or
have it waived, and are added to `skipped` if they're present. Canceling the selection undoes that too.
One who is already listed stays as they are, except that `owes_turn` can become true, as when a volunteer's
own turn comes. A selection and its replacements give a nurse one debt at most, even once it's paid.

The refusals, in order, are 404 for a nurse who isn't in `going`, `already_completed` or
`already_canceled`, and `no_replacement`. They change nothing. **A shift that would be below a minimum even
with the nurse back gets `no_replacement`,** so cancel the turn, and give one by hand if someone must go.
If it was the selection's last turn, that cancels the selection, and erases its debts.

## Turns that no selection gave, and mistakes

Each of these needs a `note` of 1 to 200 characters. **All of the staff can read it,** so leave out
anything private, such as why someone is exempt.

**By hand,** a charge nurse can send someone out of order, on any shift up to tomorrow's. `passed_over`
lists those who were ahead in that shift's line, who get no debt. The refusals, in
order, are 404 without a roster, `too_early`, `unknown_nurse`, `not_on_roster`, `has_turn`, `exempt` and
`below_minimum`. That last one is only for a skill that this nurse has.

**From a log,** a manager can enter 1 to 200 turns at once, dated from yesterday back to 730 days ago.
They're `completed`, need no roster, and may leave a shift showing a shortfall. The first bad entry
refuses the whole log, and is named in `field`, as `turns[0]`. Its refusals, in order, are `too_early`,
`too_old`, `unknown_nurse`, `has_turn` and `exempt`. A logged turn pays only for skips on its own shift
or earlier ones.

Otherwise both sorts count like any turn. A history gives the turn's id as `turn`, in place of
`selection`. Each is `{id, source, shift, kind, nurse, status, note, made_by, made_at, passed_over}`.

**Both waive the turns that a selection of one would,** had it sent that nurse: those of the exempt staff
who are ahead in line, on the roster or not. So the turn of a volunteer, or of a nurse who owes one, waives
nothing. A waived turn shows in a history with that turn's id as `turn`, until that's canceled or voided.
A log's entries take effect in the order of their shifts, and as listed within a shift. **Enter exemptions
first, and older logs before newer ones,** since a turn that's already saved waives nothing more.

The longest log goes in with 20 nurses on leave. **With more than 20, a long log can get 422 `over_cpu`,**
depending on the machine and on how long their histories are. It saves nothing, so enter it in shorter parts.

**Voiding** makes a completed turn `canceled`, however it was recorded, and shows `voided`, with `by`,
`at` and `note`, on it and in the history. A debt that only it paid is owed again. If it was its
selection's last turn, the selection is canceled. Other selections stay as they were made. Voiding again
changes nothing, and any other turn that isn't completed gets 409 `not_completed`.

## Swaps

A nurse may record a swap of their own only if each shift in it is dated after today in the unit's time
zone, and has no selection or turn but canceled ones. Otherwise they get 403 `not_allowed`, and have to
ask a charge nurse or a manager.

They also have to ask if it would leave either shift below a minimum, and shorter of that skill than
before. That gets 409 `below_minimum`, and changes nothing.

**An earlier swap needs no consent.** Either nurse records it alone, so a nurse can put a colleague on a
shift, or by two swaps replace one colleague with another. The shift shows who recorded each.

Swapping a colleague off a shift ends their offer to go, and swapping them back doesn't restore it. One
nurse can also use up a shift's 500 swaps, and then even a manager has to set its roster instead.

## Who may create units

**Set `UNIT_CREATORS`.** Until you do, anyone who reaches the server can create a unit and fill the
memory that all units share, which stops their selections.

    UNIT_CREATORS="mia, max" tmp/main

The setting lists account names, separated by commas, and is read when the server starts. Case is ignored, and so
are spaces around a name. Any other account gets 403 `not_allowed` from `POST /units`. If it's set but
empty, nobody may create a unit.

A name with a comma in it can't be listed. `Lee, Kim` would be read as two other accounts, `Lee` and `Kim`.

**List only names that have already joined,** and that you know are your colleagues'. A name goes to
whoever joins with it first, even if it looks like an email address.

A stranger can still:
- Join and log in. Each account takes a little memory, and only the rate of joining is limited.
- Use a unit that they created before you set this, or whose manager adds them. As its manager or a
  charge nurse, they can still fill the memory with rosters and turns, and no route deletes those or a
  unit.

## Linking an account

A staff record's `account` is any name that someone can log in with, and it lets in the account that
login would open. Case is ignored, and so are spaces around the name. A change that leaves out `account`
keeps the link, and `"account":null` ends it.

**Managers: link an account only once the nurse has told you that she joined with that name.** An email
address is only a name. Nothing is mailed, and nothing shows that it's really hers, so a stranger may have
joined with it first.

## When someone leaves

**Removing someone from the staff can't be undone.** Their history then gets 404, and adding them again
starts them with no turns and no debt.

**Delete their exemptions first.** Otherwise those stay stored, with reasons that may be medical. Nobody can
list them, and a manager can delete one only by an id that they kept.

## Routes

Bodies are JSON. `POST /join` and `POST /login` take `{name, password}` and return a bearer `token`,
which `POST /logout` ends. Send an `idempotency-key` header to make any write safe to retry. An error
is `{error, message}`.

`POST /units` takes `{name, time_zone, manager_name}`, and makes the caller the unit's first manager.
`GET /units` lists the caller's units. The rest are under `/units/:unit`, where SHIFT stands for
`/shifts/:date/:period`. A period is `day`, `evening` or `night`, and a kind is `float` or
`stay_home`. Nurses are named by their ids on the staff. A manager can do all that a charge nurse can.

| Route | Who | Body or reply |
|-|-|-|
| `GET` the unit | staff | Its settings, and the caller's id as `you` |
| `PATCH` the unit | manager | Any of `{name, time_zone, minimums: [{skill, count}], turn_rules}` |
| `GET /staff` | staff | |
| `POST /staff` | manager | `{name, role?, skills?, account?}`. A role is `nurse`, `charge` or `manager`. `account` is [the name that they log in with](#linking-an-account), if they do |
| `PATCH`, `DELETE /staff/:nurse` | manager | Any of the same fields |
| `GET /staff/:nurse/history` | staff | Turns and skips, latest first |
| `GET /staff/:nurse/exemptions` | manager, that nurse | |
| `POST /staff/:nurse/exemptions` | manager | `{through, from?, kind?, reason?}`. By default it starts today and covers both kinds |
| `DELETE /staff/:nurse/exemptions/:id` | manager | |
| `PUT SHIFT` | charge | `{roster: [nurse]}` |
| `GET SHIFT` | staff | The roster, who is present, skill shortfalls, volunteers, swaps, and the ids of its `selections` and other `turns` |
| `GET SHIFT/order/:kind` | staff | The line, with each nurse's standing and any `likely_skip` |
| `PUT`, `DELETE SHIFT/volunteers/:kind/:nurse` | charge, that nurse | |
| `POST /swaps` | charge, or either nurse [in advance](#swaps) | `{shift: {date, period}, from, to, in_return?}`. `to` works `shift`, and `from` works the shift `in_return` |
| `POST SHIFT/selections` | charge | `{kind, count}`. Returns `going`, `skipped`, `unfilled` and `tomorrow` |
| `GET /selections/:id` | staff | |
| `POST /selections/:id/turns/:nurse/complete`, or `/cancel` | charge | |
| `POST /selections/:id/turns/:nurse/replace` | charge | `{note}`. [Passes the turn on](#when-the-chosen-nurse-cant-go), and returns the selection |
| `POST /selections/:id/cancel` | charge | Cancels its turns, and undoes its skips |
| `POST SHIFT/turns` | charge | `{kind, nurse, note}`. Gives a turn by hand |
| `POST /turns` | manager | `{note, turns: [{shift: {date, period}, kind, nurse}]}`. Enters a log, and returns `turns` |
| `GET /turns/:id` | staff | |
| `POST /turns/:id/complete`, or `/cancel` | charge | |
| `POST /turns/:id/void`, `POST /selections/:id/turns/:nurse/void` | manager | `{note}`. Returns the turn or the selection |

The lists of units and of history have `next` when there's more, to send back as `?from=`.

## What's proved, and what's only tested

What's proved holds for every input, and `stet prove --thorough` checks it. What's tested holds for the cases
that `stet test --thorough --scripts` tries. This is how sure each of the three rules in SPEC.md is:

1. **A selection never leaves the unit below its required skills.** This is proved for every route, and for
   replacements too. It's about the moment that the turn is given, so a later sick call, or a change to the
   staff or the minimums, can still leave the shift short.
2. **An essential nurse still owes the turn, and an exempt nurse builds up no debt.** It's proved for every
   route that an essential nurse who didn't volunteer gets a debt in their history, and that nobody gets
   one while exempt. It's also proved that a standing shows the first debt that no turn has paid and no
   exemption covers (†).
3. **Each completed float counts once, and a canceled one never counts.** It's proved for every route that a
   nurse holds at most one turn on a shift, and that a canceled turn stays canceled. It's also proved that a
   standing counts each recent turn once, and no canceled one (†).

These proofs are about what's chosen and stored. **That a handler passes on what was asked, and that its
reply shows what's stored, are only tested.** So is working out today's date in the unit's time zone. The
proofs take the store's word for how its tables work, and say nothing of a call that panics, which saves
nothing.

(†) These rest on each entry in a history being filed under its own shift, and named by its selection.
That's proved of a new store and of every change, but rows from an earlier build aren't checked for it.

### What else is proved

**Every route** keeps these rules, which are also checked on the stored rows before each change is saved:
- When a turn or a debt is given, its nurse is on the staff, isn't exempt, and is present unless the turn is
  logged. A turn is waived only for someone on the staff who is exempt.
- A nurse who has been sent away stays on that roster, and no exemption is put over an assigned turn.
- A history gets every turn, debt and waived turn that its nurse is given, and nothing else. A debt or a waived
  turn stays until what made it is canceled or voided, and a canceled selection leaves only canceled turns (†).
- A completed turn changes only by being voided.
- Only a replacement changes whom a selection names. It cancels one assigned turn and adds one, for a nurse
  whom that selection has never chosen.
- When the operator names who may create units, no other account creates one. Reading the setting, and
  matching its names as at login, are only tested.

**A selection** is made whenever the shift is no later than tomorrow's and has a roster with the required
skills, up to the limit of 200 on a shift. It goes by the whole stored line, in
[the order above](#whose-turn-it-is), and sends no more than were asked for. Everyone whose turn comes either
goes or is skipped, and nobody else is. A nurse is called essential only if the shift would be short without
them, even if any one nurse behind them stayed instead. A place is left unfilled only if nobody can be added
to those who go, but **a different group might still fill more places** (see below).

**A replacement** sends the first nurse in line who isn't left out or exempt and can be spared, and gives
those ahead the debts and waived turns that are described above. **That it's accepted when it should be is
only tested.** So are that the replaced nurse's skills count again, which refusal is given, the `by`, `at`
and `note` that are saved, which skills a skip lists, and that `skipped` shows each nurse once, with any debt.

**A turn by hand** is given exactly when the shift is no later than tomorrow's, and the nurse is present, isn't
exempt and can be spared, up to the limit of 200 on a shift. It waives the turns of just those who are exempt
and ahead in line.

**A log** that's accepted adds one completed turn for each entry, dated 1 to 730 days ago, and waives turns only
for exempt staff. **That it waives the right ones, in the order of its shifts, is only tested.** So is that a
good log is accepted.

**A turn can be completed** exactly when it isn't canceled and its date has come. It can be canceled exactly
when it isn't completed, and voided exactly when it's completed or already voided. None of those changes
what another selection or turn put in a history.

**A swap** is too late for a nurse exactly when the shift's date has come, or it has a selection or a turn that
isn't canceled. It's never too late for a charge nurse or a manager. That a swap checks both of its shifts is
only tested.

### What's checked, and not proved

The compiler checks that a unit's rows are opened only by the lookup of the caller on its staff, and by the
rules on each change. It also checks that a stored exemption's reason is read only by the route that lists
exemptions, through a function that's proved to give it just to that nurse and their managers. That
doesn't cover code that compares or encodes whole rows, or the reason as it arrives in a request.

The server checks these before it saves each change:
- Only the right roles change settings, exemptions and turns, and only a unit's staff change its shifts. Only
  a manager logs a turn or undoes a completed one.
- A nurse makes no late change to a roster, nor one that takes a skill that the shift can't spare.
- A turn by hand or from a log leaves no waived turns once it's canceled or voided.
- A unit keeps a manager, and stays within the limits on how much it stores.

### What else is only tested

- The group that goes is the largest that could, and of those the nearest to the front. The tests compare it
  with trying every group, but the server's search is bounded. If it gives up with places unfilled, the reply
  has `"exhaustive":false`. All of the above still holds, but a larger group may have been safe. With tight
  minimums, that's rare when 15 of 40 nurses must go and 10 skills are required, and common with 20 of
  60 and 12 skills.
- The largest selections, and the longest log with 20 nurses on leave, finish in the time allowed.
- No reply to a colleague depends on an exemption's reason. One test calls every route under `/units`, with a
  reason and without.
- Any name that logs in can be put on the staff, and lets in that account alone. A change of name, role or
  skills keeps the link.
- Only a charge nurse or a manager sets a roster, or offers or swaps for someone else.
- Replies and refusals agree with a plain model over weeks of random work. That covers the reason for a pick,
  `unfilled`, tomorrow's order, `likely_skip`, `passed_over`, volunteering, and whether a swap loses a skill.
- Those who are exempt and absent don't change who goes, and ids follow the order of hiring and of giving
  turns. The proofs go by those ids for ties, and for whether a turn was given after a skip.
- Each route keeps units apart, and what's saved survives a crash.
