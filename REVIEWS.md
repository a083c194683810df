# Reviews

## 2027-01-07, at d6e0e77

I read the code, and tried the built server over HTTP: odd numbers and places, a stranger and a removed
contributor, repeats, two bulk fixes racing with corrections, and kills. I also ran 490 random histories
of column changes, late edits and repairs, and tables of up to 20,000 rows and 500 layouts in several
scripts. Those found nothing. Three bugs turned up where two rules meet, and none is in the rounding.

### Bugs, worst first

**1. A late edit overwrites someone's correction, and nobody is told.**
- Input: `p` is a choice of Low and High, and a row has "Low". Retype it to Low, Medium and High with the
  mapping `{"Low": "Medium"}`, so the row has "Medium". An edit in layout 2 from revision 1 puts it back
  to "Low". Then an edit in layout 1 from revision 1 sets it to "High".
- Right: "High" wins, with a conflict for `p`. README.md says that `conflicts` has the values that you
  edited and someone else had changed too, and neither exception in NOTES.md applies.
- Seen: `conflicts` and `repairs` are both empty. If the correction is typed as "low", there is a conflict.

**2. An edit of one part undoes an acknowledged correction of the other.**
- Input: `time` is a text, and a row has "9:5". Split it at ":" into the numbers `h` and `m`. An edit in
  layout 1 from revision 1 corrects it to "9:05", which layout 1 then shows. An edit in layout 2 from
  revision 2 sets `h` to 10.
- Right: layout 1 shows "10:05". That's the very example in NOTES.md, and rule 6 keeps the correction.
- Seen: "10:5", with nothing on the repair list. A row that had "9:05" from the start gets "10:05".
  A comment in src/part_edits.tests leaves this case out, but NOTES.md doesn't.

**3. A late edit is dropped if someone typed the same misfit in another unit.**
- Input: `load` is a number in lb (id 1), and a row has 10. Change it to kg (id 2). An edit in layout 2
  from revision 1 sets it to "1,200". Then an edit in layout 1 from revision 1 sets it to "1,200".
- Right: 1,200 lb isn't 1,200 kg, so the last edit wins, with a conflict, and the repair's `typed_in`
  is the lb column. That's how the designer knows which unit to fix it in.
- Seen: 200 with no conflict and no new revision. The repair still says that it was typed in kg.

### Known gaps that could hurt, for the owner to decide

README.md or NOTES.md names each of these, and I saw each.
- **A number can't be corrected to its rounded figure.** At 0 places 0.4 kg reads "0". An edit to "0.000"
  gets 200 and is dropped, and after a change to grams the load is 400. The ticket says that people may
  still type six places. Should only the exact text that was shown count as a resave?
- **Deleting a split's first column hides the texts that weren't split.** Split "Springfield" at "," into
  street and city, and delete street. The city is empty, and the repair list has nothing.
- **A flagged part takes its neighbour along.** "heavy" misses a change of unit, is combined with "salt",
  and is split again. The load is "heavy salt", and fixing it to 5 takes "salt" out of every layout.
- **An eleventh `check_merge` pushes out the oldest,** though nobody has looked at it.
- **An edit that's over 1,000 revisions late gets 409,** and so does a resave. Rules 3 and 4 have no limit.
- **Any contributor can delete a row for good,** and a late edit to it gets 404.
- **A deleted column isn't erased.** Someone who's added afterwards can read it in an older layout.
- **One huge row fails everyone's lists.** With 100 full columns combined and then retyped up to layout
  500, the row, its page of rows and the repair list all get 507. With 60, they work, but an edit gets 413.
- **A value can outgrow its 4,000 bytes.** Editing a combination and a part in turn made it 212 KB in
  about 100 edits.

## 2027-01-07, at fcfab2b

The code is the same as in the review above, so its bugs and gaps still stand. I read the code, and
tried on the built server what that review hadn't. These found nothing:
- A table of 100,000 rows, 30 columns and 500 layouts: a race for the last ten rows, both lists, the
  summary (9 s), a bulk fix of 16,665 entries (33 s) and a kill.
- 499 retypes of columns with 200 choices and long mappings, and paging through 301 tables.
- Upgrading data that d97a507 and 921a984 wrote, and resaving it in every layout.
- A journal that's cut short, damaged or missing, which stops the start with an error. A second server
  on the same folder, a linked folder, and running out of room, by a limit on file size.

I also followed each word through 71,000 random edits across splits and combinations. No word was lost
without a conflict or a repair, but some changed columns (the first gap below). The two bugs came from
cases that I made by hand.

### Bugs, worst first

**1. A number that missed a change of unit loses its flag, so pounds pass for kilograms.**
- Input: `cargo` is a text, and two rows have "1200 salt" and "1200". Split it at " " into `load`, a
  number in lb, and `goods`. The second row is flagged `no_separator`. Change `load` to kg by
  multiplying by 0.45359237. Then combine `load` and `goods` with " ".
- Right: the second row's "1200" was never converted, so it stays flagged and listed (rule 1). NOTES.md
  says that a value which missed a change of unit stays flagged, unless the same two columns are
  combined again. These aren't the same two, since the change of unit made a new `load`.
- Seen: the rows read "544.310844 salt" and "1200", with no flag, and the repair list is empty. Set the
  second row's `goods` to "salt" in layout 3, and split again into kg and goods. Its load is then
  1200 kg, unflagged. A value that missed a retype's mapping loses its flag in the same way.

**2. An edit of a whole text is cut at the wrong separator, though nobody set a boundary by hand.**
- Input: `addr` is a text, and a row has "12 Main St, Springfield". Split it at the `"last"` ", " into
  `street` and `city`. An edit in layout 1 from revision 1 sets it to "12 Main St, Apt 4, Shelbyville".
- Right: the street is "12 Main St, Apt 4", and the city "Shelbyville". README.md says that it's cut at
  the last separator, and NOTES.md only excepts a boundary that was set by hand. A new row with that
  text is cut so, and so is this row if the edit arrives before the split.
- Seen: the city is "Apt 4, Shelbyville", with no flag, conflict or repair. At the `"first"` " ",
  editing "Al Roe" to "Bo Van Roe" gives the first name "Bo Van". Where the last part is a number,
  editing "Bolt 5" to "Bolt M8 6" flags "M8 6" as `not_a_number`. A combination's older layouts do that too.

### Gaps that could hurt, for the owner to decide

I saw each of these. NOTES.md allows the first, and neither it nor README.md mentions the others.
- **Correcting a lone second part in an older layout moves it to the first column.** After a split, a
  row has only the last name "Van Dyke". Correcting the whole to "Van Dijk" makes the first name "Van"
  and the last "Dijk", with no flag. It's worse once the first column is deleted, since every new row
  is then like that. Correcting a city of "Springfeld" to "Springfield" empties today's city, and lists
  the word as a late edit to the deleted street, which a bulk dismissal would take off.
- **A stranger can spoil someone's retries.** Any member can add Bob to a table of their own and remove
  him. A retry of his earlier write to another table then gets 409 `already_done`. The write isn't done
  twice, but he never gets its reply, such as a new row's id. A reply of over 1 MiB gets the same.
- **A member has 100,000 idempotency keys in 14 days.** After filling one table with a key for each row,
  their next edit with a key got 429. It worked without one.
