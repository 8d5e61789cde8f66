# Notes

## Open questions about the spec

1. **What if a shift is already below a skill minimum?** Any selection would then leave it below
   one, so the selection is refused, even of nurses who lack that skill.
2. **Does a nurse who is essential five shifts running owe five turns?** We say one. It's the same
   turn, put off five times, and their next turn pays it.
3. **Does an exempt nurse keep their place at the front?** Then they would go on their first day
   back, which is a debt by another name. So the turn is waived, and they move to the back. A turn
   that they owed before the exemption is still owed after it.
4. **Does a volunteer who can't be spared owe a turn?** Only if their own turn had come anyway.
   Otherwise offering to help would cost them their place.
5. **What if too few can be spared?** As many go as safely can, and the reply says how many places
   are unfilled.

## Rules that must always hold

1. A selection never leaves my shift below its required skills.
2. If I'm skipped for being essential, I still owe the turn, until I take it.
3. While I'm exempt, I'm never sent away and I build up no debt.
4. Each turn that I complete counts once, and a canceled one never counts.
5. I'm only chosen if I'm present, and never ahead of someone who is due before me, unless the
   selection gives the reason that they were skipped.
6. Only my unit can see its records. Only its managers set rules and exemptions, and only they and
   its charge nurses send people away.
