# Notes

## Open questions
- **Who may do what?** The spec names a designer and contributors, and says no more. Whoever creates
  a table is its designer for good. She alone changes the columns and chooses the contributors.
  Anyone who can reach the server may sign up, but sees no table until they are added to one.
- **Who wins when two people change the same value?** The edit that arrives last, since the spec
  wants late edits accepted. Its reply shows the other person's value, which stays in the row's
  earlier revision.
- **Where does a late edit to a deleted column go?** The spec only says where it must not go. It is
  kept in the deleted column, where older layouts show it, and is put on the repair list. So deleting
  a column hides its values from newer layouts, and does not erase them.

## Rules that must always hold
1. A value that can't be converted is kept exactly as I typed it, flagged, and put on the repair list.
2. My edit to a deleted column never lands in a newer column with the same name.
3. Reading a row and saving it again changes nothing, however old my layout or my copy is.
4. My late edit is accepted, and reaches today's columns without undoing what others did to the rest
   of the row.
5. A layout that I'm working in never changes under me, and nor do the values that it shows when the
   designer changes the columns.
6. An edit that was acknowledged is not lost.
7. Only a table's people see or change it, and only its designer changes its columns.
