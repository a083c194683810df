# Notes

## Rules that must always hold
README.md gives the limits on these, and says which are proved.

1. A value that can't be converted is kept exactly as I typed it, flagged, and put on the repair list.
2. My edit to a deleted column never lands in a newer column with the same name.
3. Reading a row and saving it again changes nothing, however old my layout or my copy is. It adds
   nothing to the repair list and removes nothing, and a dismissal changes no value.
4. My late edit is accepted, and reaches today's columns without undoing what others did to the rest
   of the row.
5. A layout that I'm working in never changes under me, and nor do the values that it shows when the
   designer changes the columns.
6. An edit that was acknowledged is not lost.
7. Only a table's people see or change it, and only its designer changes its columns or repairs in bulk.
8. While a join code is set, nobody gets an account without it.
9. If a late edit replaces my newer value across a split or a combination, my value goes on the repair
   list exactly as it was shown, except that a number is given in full.
10. A bulk repair touches only entries that match it at that moment. It never overwrites a value that
    someone has since corrected, or any other of today's values.
11. A bulk fix leaves each row exactly as the same single fix would, in every layout.
12. A refused request changes nothing.
13. Decimal places only change how a number is shown. However often I set them or take them off, no
    number changes, no row gets a new revision, and what I see is rounded once, from the full number.
14. An edited text is cut where a new one would be, unless its boundary was set by hand, which is kept
    where it can be. A boundary was set by hand if it isn't where a new row with that text would have
    it. So a last name that's alone has one, and a first name that's alone has one only if it could be
    cut. If a late edit isn't merged, it goes by the boundary that the row has now.
15. A value that missed a change of unit stays flagged until a person deals with it.

## Other rules

**Tables and rows**
- A table's designer can't be replaced or removed, and tables and accounts can't be deleted.
- A late edit to a deleted row gets 404, and doesn't bring it back.
- A write that names a column that isn't in its layout is refused whole.
- An empty text is the same as null, and a column that an edit leaves out stays as it is.
- Deleting a column hides its values from newer layouts, and doesn't erase them. A late edit to it
  stays in that column, where older layouts show it.

**Values and flags**
- A value that doesn't fit its column is accepted and flagged, even in the current layout.
- Choices and mappings ignore case and surrounding spaces. Numbers are shown in one spelling, so
  " 07.50" is "7.5", and one with a comma or more than six places is flagged.
- If several old values map to one new one, an older layout shows the new one flagged, and doesn't guess.
- A change of unit rounds half to even. A number that would be too large, or would round to nothing,
  is flagged.
- One number column can't be retyped as another. By way of other types, it has to get the unit that it
  last had, in the same spelling. A number column without a unit doesn't count as having had one.
- Setting the places that a column already has still makes a new layout.
- A value that isn't a number or a choice gets another try at each retype, and a combination takes it
  as text. One that missed a change of unit or a split stays flagged, and misses later changes too. But
  combining a split's two parts, in their order, clears the flag of a text that it couldn't cut. They may
  have been renamed or given places since, but not retyped, changed in unit, split or combined.

**Splits and combinations**
- A text that can't be split goes in the first new column. The parts of one that can are trimmed, and
  each part is its own `original` from then on.
- An edit of a whole text keeps any spaces that were typed around a part that it leaves alone.
- An edit of one part joins the whole anew, without any spaces that were trimmed from the other. That
  part keeps the spelling that it had in the whole when it got its value, so "9:05" becomes "10:05".
  After a split, a later correction of just the spelling is lost: "9:5", corrected to "9:05", becomes "10:5".
- A late edit of a text that has since been split keeps other people's edits of the parts that it left
  alone, and reports a conflict. But if they seem to have moved the boundary, as when one part gained
  a word and the other lost one, or they split a flagged text by hand, it replaces both parts.

**Conflicts**
- When two people change the same value, the edit that arrives last wins, and the other value stays in
  the row's earlier revision. The same misfit in two versions of a column, as in pounds and in kilograms,
  is two values, and `typed_in` is the later one's column. Twice in one column, it's one value.
- An edit also gets a conflict if its layout rounds away the other person's change, or if they undid a
  mapping or accepted a flagged value. So `their_value` may be the very value that its author saw. It
  gets none if the rounding came after a combination, or if they only moved a split's boundary. Their
  value is then just listed as `check_merge`. A column change alone is no conflict.

**Repairs**
- The repair list has today's flags, late edits to deleted columns and `check_merge` entries. A flag
  that's only in an older layout isn't on it, and nor is one in a column that has since been deleted.
- If a late edit to a deleted column and a `check_merge` have the same column and value, a single
  dismissal takes off both. A bulk one takes off only the problem that it names.
- A bulk dismissal of an unknown column or `typed_in` matches nothing. A null `was` or `typed_in` gets
  400, since a client's slip would otherwise dismiss a whole column's entries.
- A well-formed bulk fix that's wrong in several ways gets 403, then 400 for its problem, then 409 for
  its column, then 400 for its `value_in` or its value. It's refused even if no entry matches.
- A batch also ends after a fifth of a second, or at a row whose oldest revision it makes expire.
- An entry that arrives while I'm repairing its group may be left for the next run.
