# Table with changing columns

An HTTP service for shared tables whose columns keep changing. A designer renames, retypes, splits
and combines columns, and changes their units. Each change makes a new numbered *layout*, and every
older layout stays readable and writable, so contributors can send in what they edited offline.
Values that won't convert are kept, flagged and put on a repair list.

    stet run        # serves it at http://127.0.0.1:8080

`HOST` and `PORT` say where it listens, `HOSTS` lists the names that it answers to, and `DATA` is the
folder for its data (data/ by default).

Set `JOIN_CODE` to close sign-up, and give the code to those whom you invite. `POST /join` then gets 403
unless its `join-code` header has exactly that code. Logging in never needs it. The server won't start
with a code of under 16 bytes, and no header can carry one that has a space at either end. If it's
unset or empty, anyone may sign up.

## Try it

```sh
field() { python3 -c "import json, sys; print(json.load(sys.stdin)$1)"; }
TOKEN=$(curl -s 127.0.0.1:8080/join --json '{"name": "ann", "password": "a long password"}' | field '["token"]')
api() { path=$1; shift; curl -s "127.0.0.1:8080$path" -H "Authorization: Bearer $TOKEN" "$@"; echo; }

TABLE=/tables/$(api /tables --json '{"name": "Deliveries", "columns":
  [{"name": "driver"}, {"name": "load", "type": "number", "unit": "lb"}]}' | field '["id"]')
ROW=$TABLE/rows/$(api $TABLE/rows --json '{"layout": 1, "values": {"driver": "Al Roe", "load": 10}}' | field '["row"]["id"]')

# The designer splits the name and moves to kilograms.
api $TABLE/changes --json '{"layout": 1, "change":
  {"op": "split", "column": "driver", "separator": " ", "into": [{"name": "first"}, {"name": "last"}]}}'
api $TABLE/changes --json '{"layout": 2, "change":
  {"op": "change_unit", "column": "load", "unit": "kg", "multiply": 0.45359237}}'

# An edit arrives that was made under layout 1.
api $ROW -X PATCH --json '{"layout": 1, "revision": 1, "values": {"driver": "Cher", "load": 100}}'
api $ROW               # first is "Cher" and is flagged, and load is "45.359237"
api "$ROW?layout=1"    # driver is "Cher", and load is "100"
api $TABLE/repairs     # "Cher" has no separator
api $ROW/fix --json '{"column": 3, "was": "Cher", "value": "Cher"}'
```

## Routes

`POST /join` and `POST /login` take `{name, password}` and return a bearer token, which `POST /logout`
ends. Below, T is `/tables/:id` and R is `T/rows/:id`. Only a table's designer may use those marked *.

| Route | Body or query | What it does |
|-|-|-|
| `POST /tables` | `{name, columns}` | Creates a table, with you as its designer |
| `GET /tables` | | Lists your tables |
| `GET T` | `?layout=` | Shows a layout's columns |
| `POST T/changes` * | `{layout, change}` | Makes a new layout. `layout` has to be the current one |
| `GET T/changes` | | Lists the changes so far |
| `GET T/people` | | Lists the designer and the contributors |
| `POST T/people` * | `{name}` | Adds a member as a contributor |
| `DELETE T/people/:id` * | | Removes one |
| `POST T/rows` | `{layout, values}` | Adds a row |
| `GET T/rows` | `?layout=` | Lists the rows |
| `GET R` | `?layout=&revision=` | Shows `{id, layout, revision, values, flags}` |
| `PATCH R` | `{layout, revision, values}` | Edits a row. The body may be just what `GET` returned |
| `DELETE R` | | Deletes a row. Its earlier revisions are erased in the background |
| `GET T/repairs` | `?column=&problem=` | Lists `{row, column, problem, value, original, typed_in}` |
| `GET T/repairs/summary` | `?column=&problem=` | Returns `{total, groups}`, with the 200 largest groups |
| `POST T/repairs/fix` * | `?from=`, `{column, problem, was, typed_in, value, value_in}` | Fixes a batch of one group, and returns `{done, next}` |
| `POST T/repairs/dismiss` * | `?from=`, `{column, problem, was, typed_in}` | Dismisses a batch. Leave out `was` or `typed_in` to match any |
| `POST R/fix` | `{column, was, value, value_in}` | Replaces or accepts a flagged value. `value_in` is optional |
| `POST R/dismiss` | `{column, was}` | Takes a `check_merge`, or a late edit to a deleted column, off the list |

- **Values** are sent as texts, numbers or null, and always come back as texts or null.
- **An edit** gives the layout and revision that its author was looking at, and only the values that
  differ from those count. A write to a row returns `{row, conflicts, repairs}`. `conflicts` has the
  values that you edited and someone else had changed too. Make your next edit to the returned `row`.
- **In a repair,** `column` is the id from the list and `was` is the listed `value`. If either has
  changed since, it gets 409 `stale_repair`. The problems are `not_a_number`, `not_a_choice`,
  `no_separator`, `out_of_range`, `column_deleted` and `check_merge`, and in older layouts also
  `no_equivalent`.
- **Lists** of tables, rows and repairs take `?limit=` (up to 200) and `?from=`, which is the last
  page's `next`. A page may be short or even empty, so go on until `next` is null.
- **To retry a write safely,** send an `idempotency-key` header. Keys are remembered for 14 days.

## Columns and changes

A column is `{"name": "note"}`, `{"name": "load", "type": "number", "unit": "lb"}` or
`{"name": "rush", "type": "choice", "choices": ["Low", "High"]}`.

| `op` | Other fields | Notes |
|-|-|-|
| `add` | `column`: a column | |
| `delete` | `column`: a name | |
| `rename` | `column`, `to`: names | |
| `retype` | `column`, `to`: a column, `mapping` | The optional mapping replaces values, as in `{"asap": "High"}`. This also changes a column's choices |
| `change_unit` | `column`, `unit`, `subtract`, `multiply`, `divide`, `add` | The last four are optional: new = (old − subtract) × multiply ÷ divide + add |
| `split` | `column`, `into`: two columns, `separator`, `at` | Cuts a text column at the `"first"` separator (the default) or the `"last"` |
| `combine` | `columns`: two names, `into`: a name, `separator`, `at` | Makes a text column. `at` says how older layouts cut it |
| `set_places` | `column`, `places` | Shows a number column to 0 to 6 decimal places. Null takes the setting off |

An edited text is cut at the same `at` as a new one, unless someone has set its boundary elsewhere.

A retype can't skip a change of unit. If a column came by retypes from a number with a unit, a retype
to a number with any other unit, or none, gets 400. Retype it to the unit that the message names, and
then change the unit. **That check doesn't see through a split or a combination.** A split, and a retype
of what a split or a combination made, take their units as you give them. So 10 lb that's combined into
a text and split out as kilograms is 10 kg, with no flag.

## Decimal places

After `{"op": "set_places", "column": "load", "places": 1}`, a load of 544.310844 reads "544.3", and
one of 7 reads "7.0". The column keeps its id, and its description has `places` in the layouts that
have the setting. No number changes, and no row gets a new revision.

- **Rows** in those layouts have exactly that many places, rounded from the full number. Halves round
  to even, 0 places has no point, and a zero has no minus sign. Empty and flagged values stay as they are.
- **The full number** is kept, and you may still type six places. Conflicts and the repair list give
  it, and so does any layout without the setting.
- **Sending back the figure that you read isn't an edit,** even as "544.30", so the full number stays.
  Any other number is one. To make the load exactly 544.3, edit it in a layout without the setting.
- **A rename** keeps the setting. A change of unit, a retype or a combination works from the full
  number, and makes a column without it.

## Repairing in bulk

Look at the summary, decide once for each group, and let the service convert. This goes on from the
table above, where `load` was column 2 in pounds and is now column 5 in kilograms.

```sh
for n in 1 2 3; do api $TABLE/rows --json '{"layout": 1, "values": {"load": "1,200"}}'; done
api $TABLE/repairs/summary    # one group: column 5, not_a_number, "1,200", typed in 2, count 3

# Repeats a request until its `next` is null.
bulk() {
  next=
  while [ "$next" != None ]; do
    reply=$(api "$TABLE/repairs/$1?from=$next" --json "$2"); echo "$reply"
    next=$(echo "$reply" | field '["next"]') || return
  done
}

# "1,200" meant 1200 pounds, so each load becomes "544.310844".
bulk fix '{"column": 5, "problem": "not_a_number", "was": "1,200", "typed_in": 2,
  "value": 1200, "value_in": 2}'
bulk dismiss '{"column": 3, "problem": "check_merge"}'    # all of that column's, once they're checked
```

- **A group** is the entries with the same column, problem, exact value and `typed_in`. The summary
  has `{column, problem, value, typed_in, count}` for each, largest first, and then by column id,
  problem, value and `typed_in` id. `total` counts the entries that pass the filters, in any group.
- **`value_in`** says which column a single or bulk fix is typed in. It has to be the fixed column, or
  one that it came from by retypes and changes of unit alone. Without it, 1200 would be kilograms.
- **A bulk fix** does to each entry what a single fix would, and null empties the value. But it gets
  400 if the value would be flagged in today's column, and 409 `stale_repair` if the column isn't
  one of today's. A value that someone has corrected meanwhile no longer matches, and stays.
- **A bulk dismissal** is for `column_deleted` and `check_merge`, and a bulk fix for the other problems.
- **A batch** changes up to 1,000 rows, all or none, and gives each one new revision. `done` counts
  entries. It may be short or even empty, so go on until `next` is null. Give each batch its own
  `idempotency-key`. Nothing is remembered, so the same misfit is flagged again if it arrives later.

On 100,000 rows of ten short columns, a summary takes about 0.3 s, and fixing 17,000 entries about
2 s. To time them, run `stet build`, and then this in an empty folder, with `PROJECT` set to this one:

    PROGRAM=$PROJECT/tmp/main PORT=8099 URL=http://127.0.0.1:8099 stet run $PROJECT/slow/many_repairs.stet

## Checking a merge

Merging a late edit across a split or a combination is a guess, and can lose words. So if an edit
reaches one of today's columns that way, and replaces a value that had changed since the edit's
revision, that value goes on the repair list as `check_merge`. It's listed even if the merge looks
right, but not if it's empty or is already waiting for that column. These entries follow the row's
other repairs, oldest first, and the edit's reply has them too.

To deal with one, compare its `value` with the row, and put back anything that was lost by an ordinary
edit. Then send the listed column's id and value to `POST R/dismiss`. An entry isn't a flag, so `fix`
doesn't act on it. It stays through edits, fixes and column changes, under the column that it was
listed with. **A row keeps only the latest ten for each column,** so an eleventh pushes out the oldest.

## Limits

### Sizes

A member may design 100 tables. A table may have 1,000 people, 100,000 rows, 500 layouts and 100
columns at once. A column may have 200 choices, a name 100 bytes and a value 4,000. Numbers have six
decimal places and go up to about 9 × 10¹², and a unit's factors have nine places. A row keeps its
1,000 previous revisions, and an edit from an older one gets 409 `revision_expired`. A new table
or a row may be sent in 8 MB, and a change, with its mapping, in 64 KB.

A combination can make a longer value, and an edit may be as long as the value that it replaces. So
editing a whole and its parts in turn can make a value grow further.

A row keeps its value for every column that it has had, and one edit can write 64 MB. That runs out
if dozens of full columns are combined into one. Such a row gets 413 or 507, and can still be read in
the layouts from before that. One that gets 507 also fails its page of the rows and of the repair
list, until it's deleted. A row's `check_merge` entries count too: with about 3,900 full ones waiting,
a late edit or a dismissal gets 413. A row that's too large for a single repair also fails its batch,
with 413 or 422, if it matches. Delete it, or give its id as `from` to go past it.

Nothing limits bytes, and rows and designs are kept in memory. After 499 retypes, one full value takes
over 4 MB, and 499 renames of a full choice column took about 250 MB. So set `JOIN_CODE` if strangers
can reach the server.

### Splits and combinations

- **A corrected spelling can be lost.** After a split into numbers, correcting "9:5" to "9:05" in the
  older layout doesn't survive an edit of the hour. That layout then shows "10:5".
- **Correcting a lone second part in an older layout moves it, or its start, to the first column.** If a
  row has only the last name "Van Dyke", correcting the whole name to "Van Dijk" makes "Van" the first
  name. Correcting "Smyth" to "Smith" makes all of it the first name, and flags it.
- **Deleting a split's first column takes the texts that weren't split off the repair list.** Repair
  them first.
- **A flagged part can pull its neighbour into its column.** If "heavy" missed a change of unit and is
  combined with "salt", the combined text is flagged too, and so it isn't cut. A later split then has both
  words in its first column, and after an edit there, so do the layouts from before the combination.
- **Combinations that an earlier version of this service stored keep their values and flags.** If one
  joined a split's parts after the first was converted, it still clears the flag of a text that wasn't
  split, even in a new row. So "1200" in pounds can pass for kilograms. To find those rows, look up the
  combination's layout in `GET T/changes`, and list the rows in the layout before it, with
  `GET T/rows?layout=`. There they're still flagged `no_separator`.

### Retries

- A retry gets 409 `already_done`, and not the first reply, once its author has been removed from any
  table, or if that reply was over 1 MiB. The write isn't done twice.
- A member has 100,000 idempotency keys in 14 days, and then gets 429.

## What's proved, and what's tested

The numbers are those of the rules in NOTES.md.

**Proved**
- What you typed is kept beside the value, through every retype and change of unit. A value is flagged
  just when it can't be converted, and then its text stays as it was. A text that can't be split is
  kept whole and flagged, and a combination leaves out neither part (1).
- A row's repairs are just its flags in today's columns, its late edits to deleted ones and, last, its
  `check_merge` entries, each with its original text. A fix is kept as typed. A dismissal changes no
  value, and takes off just what it names. Neither is refused unless it's stale or too long (1, 3, 9).
- A write's column names mean what they did in the layout that it gives, and a new column never gets
  an earlier one's id. An edit changes only the columns that retypes, changes of unit, splits and
  combinations link to its own. Late edits to other deleted columns stay on the list (1, 2).
- Saving exactly what you read, in any layout, leaves the row as it is, even if its numbers were
  rounded. An unchanged row gets no new revision (3).
- Setting places changes none of a row's values. How a number is shown depends only on the full number
  and the column's places, and a flagged value isn't rounded. Rounding picks the nearest figure, and
  the even one in a tie (1, 13).
- A row takes an edit from any revision that's still kept, unless a value is too long. If there's no
  conflict, your layout has the values that you changed, and its others stay. Each later change then
  converts yours, up to today's columns, or up to a deletion, which marks it for repair. A value isn't
  taken if it's the rounded figure that you saw, or if your layout already shows it (1, 3, 4).
- If your edit replaces a value whose text someone else has changed in your layout, or whose flag has
  come or gone there, theirs is among the conflicts. There's no conflict if nobody has touched the values
  that you edited (4).
- If a late edit replaces a newer value in one of today's columns, that value is listed in full. That
  leaves out the columns that the edit names, and what retypes and changes of unit alone made of them.
  An edit lists nothing else, and pushes out an entry only from a column that's left with ten or more (9).
- A fix changes none of today's other values, whichever column it's typed in. A bulk fix changes a row
  only if it has the group's flag at that moment. A bulk dismissal takes off just the entries that
  match, and changes no value. A batch runs only for the designer, and revises no row twice and none
  of another table (7, 10).
- A column change only adds to the list of changes, and one that's refused does nothing. It alters no
  value that a row had, and each new column gets what the change converts (1, 5).
- No route rewrites a layout or an earlier revision. Each edit makes the next revision, and one is kept
  under the last number until it expires or its row is deleted (5, 6).
- Only a table's people can change its rows, and only its first designer its columns or people. Its
  rows and columns are only read for one of its people, or to check these rules (7).
- `POST /join` makes no account until the join code's check has passed, and while there's a code, only
  its exact bytes match (8).

The proofs about values cover what happens to a row in memory. That the routes hand over the right row
and values, and store and show the result, is only tested, and a row can still run into the limits
above. The proofs don't rule out a panic, which fails its request. They trust the library's store, and
take as given how a number is read and rescaled, and how choices are matched.

**Checked at run time:** the limits on tables, people and rows, and that a change removes at most one
revision, at each write.

**Only tested**
- That numbers are read and rescaled rightly, that mappings give the right values, that a new or an
  edited text is cut in the right place, and which combinations are flagged (1, 14).
- That a value which missed a conversion stays flagged through later changes and edits (15). A
  combination that's older than that rule can still clear it (see Limits).
- That a retype is refused if it would skip a change of unit.
- That an edit of one part of a text keeps the other's boundary, spaces and spelling (1, 4). It can
  lose a spelling that was corrected after a split (see Limits).
- That the repair list's pages have each repair once, and that a fix takes no late edit off it. Also
  each entry's `typed_in`, and that the same misfit in another unit counts as an edit (1, 4).
- That a layout has all the columns that it should, and that a change is the one that was asked for.
- That a rounded number is written with the right digits, zeros and sign, which changes keep a
  column's places, and that setting them revises no row (13).
- That the rounded figure in another spelling, such as "544.30", is a resave too (3).
- That a new row starts empty, and that a JSON number or null is taken as it was sent (1, 2).
- That an earlier revision holds the values that the row had then, that the routes fetch the one that
  the client gave, and that their replies show what the row holds (3, 4, 6).
- What an edit with a conflict leaves in the columns that are linked to its own, including how it
  merges with other people's work on the parts of a split (4).
- That there's a conflict when your layout shows the same text and flag as before, as when it rounds the
  other person's change away. Also that undoing a mapping gives one, and a column change alone doesn't (4).
- That a column which came through no split or combination gets no `check_merge`. Also those entries'
  order, that none is repeated, that a column keeps just its latest ten, and that they outlast fixes,
  column changes and restarts (9).
- What an edit shows in layouts older than its own, and which of those values are flagged (1, 4).
- That the filters and the summary cover the right entries, and the summary's counts and order.
- That a fix in an earlier unit reaches today's column as a late edit would, and which `value_in` and
  which bulk values are refused.
- That a bulk repair is given the group that was asked for, finds all of its entries and counts them,
  and that each row ends up as a single fix would leave it (10, 11). Also that a batch saves nothing else,
  and where it ends.
- That a bulk repair that's refused or cut off by a crash changes nothing (12).
- That acknowledged writes survive simulated crashes and disk faults (6).
- That a deleted row's revisions are erased.
- That no reply to an outsider depends on what a table holds (7).
- That the join code is read from its setting and its header, that a short one stops the server, and
  that no reply or log shows it (8).

Rules 1 to 5 are tried on generated histories of changes, late edits, fixes and dismissals, both on a
row and through the server, and so are rules 9 and 13 to 15 on a row. Rules 10 and 11 are tried on
generated tables. Rounding is compared with a model that works on digits, and merges with one that knows
who wrote each word. Its edits never move a word across a split, so only examples say what the merge
should be when one does.
