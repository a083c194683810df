# Reviews

## 2027-01-07, at d6e0e77

I read the code, and tried the built server over HTTP: odd numbers and places, a stranger and a removed
contributor, repeats, two bulk fixes racing with corrections, and kills. I also ran 490 random histories
of column changes, late edits and repairs, and tables of up to 20,000 rows and 500 layouts in several
scripts. Those found nothing. Three bugs turned up where two rules meet, and none is in the rounding.

### Bugs, worst first

**1. A late edit overwrites someone's correction, and nobody is told.**
- Input: `p` is a choice of Low and High, and a row has "Low". Retype it to Low, Medium and High with the
  mapping `{"Low": "Medium"}`, so the row has "Medium". An edit in layout 2 from revision 1 puts it back
  to "Low". Then an edit in layout 1 from revision 1 sets it to "High".
- Right: "High" wins, with a conflict for `p`. README.md says that `conflicts` has the values that you
  edited and someone else had changed too, and neither exception in NOTES.md applies.
- Seen: `conflicts` and `repairs` are both empty. If the correction is typed as "low", there is a conflict.

**2. An edit of one part undoes an acknowledged correction of the other.**
- Input: `time` is a text, and a row has "9:5". Split it at ":" into the numbers `h` and `m`. An edit in
  layout 1 from revision 1 corrects it to "9:05", which layout 1 then shows. An edit in layout 2 from
  revision 2 sets `h` to 10.
- Right: layout 1 shows "10:05". That's the very example in NOTES.md, and rule 6 keeps the correction.
- Seen: "10:5", with nothing on the repair list. A row that had "9:05" from the start gets "10:05".
  A comment in src/part_edits.tests leaves this case out, but NOTES.md doesn't.

**3. A late edit is dropped if someone typed the same misfit in another unit.**
- Input: `load` is a number in lb (id 1), and a row has 10. Change it to kg (id 2). An edit in layout 2
  from revision 1 sets it to "1,200". Then an edit in layout 1 from revision 1 sets it to "1,200".
- Right: 1,200 lb isn't 1,200 kg, so the last edit wins, with a conflict, and the repair's `typed_in`
  is the lb column. That's how the designer knows which unit to fix it in.
- Seen: 200 with no conflict and no new revision. The repair still says that it was typed in kg.

### Known gaps that could hurt, for the owner to decide

README.md or NOTES.md names each of these, and I saw each.
- **A number can't be corrected to its rounded figure.** At 0 places 0.4 kg reads "0". An edit to "0.000"
  gets 200 and is dropped, and after a change to grams the load is 400. The ticket says that people may
  still type six places. Should only the exact text that was shown count as a resave?
- **Deleting a split's first column hides the texts that weren't split.** Split "Springfield" at "," into
  street and city, and delete street. The city is empty, and the repair list has nothing.
- **A flagged part takes its neighbour along.** "heavy" misses a change of unit, is combined with "salt",
  and is split again. The load is "heavy salt", and fixing it to 5 takes "salt" out of every layout.
- **An eleventh `check_merge` pushes out the oldest,** though nobody has looked at it.
- **An edit that's over 1,000 revisions late gets 409,** and so does a resave. Rules 3 and 4 have no limit.
- **Any contributor can delete a row for good,** and a late edit to it gets 404.
- **A deleted column isn't erased.** Someone who's added afterwards can read it in an older layout.
- **One huge row fails everyone's lists.** With 100 full columns combined and then retyped up to layout
  500, the row, its page of rows and the repair list all get 507. With 60, they work, but an edit gets 413.
- **A value can outgrow its 4,000 bytes.** Editing a combination and a part in turn made it 212 KB in
  about 100 edits.
