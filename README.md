# Table with changing columns

An HTTP service for shared tables whose columns keep changing. A designer renames, retypes, splits
and combines columns, and changes their units. Each change makes a new numbered *layout*, and every
older layout stays readable and writable, so contributors can send in what they edited offline.
Values that won't convert are kept, flagged and put on a repair list.

    stet run        # serves it at http://127.0.0.1:8080

`HOST` and `PORT` say where it listens, `HOSTS` lists the names that it answers to, and `DATA` is the
folder for its data (data/ by default).

Set `JOIN_CODE` to close sign-up, and give the code to those whom you invite. `POST /join` then gets 403
unless its `join-code` header has exactly that code. Logging in never needs it. The server won't start
with a code of under 16 bytes, and no header can carry one that has a space at either end. If it's
unset or empty, anyone may sign up.

## Try it

```sh
field() { python3 -c "import json, sys; print(json.load(sys.stdin)$1)"; }
TOKEN=$(curl -s 127.0.0.1:8080/join --json '{"name": "ann", "password": "a long password"}' | field '["token"]')
api() { path=$1; shift; curl -s "127.0.0.1:8080$path" -H "Authorization: Bearer $TOKEN" "$@"; echo; }

TABLE=/tables/$(api /tables --json '{"name": "Deliveries", "columns":
  [{"name": "driver"}, {"name": "load", "type": "number", "unit": "lb"}]}' | field '["id"]')
ROW=$TABLE/rows/$(api $TABLE/rows --json '{"layout": 1, "values": {"driver": "Al Roe", "load": 10}}' | field '["row"]["id"]')

# The designer splits the name and moves to kilograms.
api $TABLE/changes --json '{"layout": 1, "change":
  {"op": "split", "column": "driver", "separator": " ", "into": [{"name": "first"}, {"name": "last"}]}}'
api $TABLE/changes --json '{"layout": 2, "change":
  {"op": "change_unit", "column": "load", "unit": "kg", "multiply": 0.45359237}}'

# An edit arrives that was made under layout 1.
api $ROW -X PATCH --json '{"layout": 1, "revision": 1, "values": {"driver": "Cher", "load": 100}}'
api $ROW               # first is "Cher" and is flagged, and load is "45.359237"
api "$ROW?layout=1"    # driver is "Cher", and load is "100"
api $TABLE/repairs     # "Cher" has no separator
api $ROW/fix --json '{"column": 3, "was": "Cher", "value": "Cher"}'
```

## Routes

`POST /join` and `POST /login` take `{name, password}` and return a bearer token, which `POST /logout`
ends. Below, T is `/tables/:id` and R is `T/rows/:id`. Only a table's designer may use those marked *.

| Route | Body or query | What it does |
|-|-|-|
| `POST /tables` | `{name, columns}` | Creates a table, with you as its designer |
| `GET /tables` | | Lists your tables |
| `GET T` | `?layout=` | Shows a layout's columns |
| `POST T/changes` * | `{layout, change}` | Makes a new layout. `layout` has to be the current one |
| `GET T/changes` | | Lists the changes so far |
| `GET T/people` | | Lists the designer and the contributors |
| `POST T/people` * | `{name}` | Adds a member as a contributor |
| `DELETE T/people/:id` * | | Removes one |
| `POST T/rows` | `{layout, values}` | Adds a row |
| `GET T/rows` | `?layout=` | Lists the rows |
| `GET R` | `?layout=&revision=` | Shows `{id, layout, revision, values, flags}` |
| `PATCH R` | `{layout, revision, values}` | Edits a row. The body may be just what `GET` returned |
| `DELETE R` | | Deletes a row. Its earlier revisions are erased in the background |
| `GET T/repairs` | `?column=&problem=` | Lists `{row, column, problem, value, original, typed_in}` |
| `GET T/repairs/summary` | `?column=&problem=` | Returns `{total, groups}`, with the 200 largest groups |
| `POST T/repairs/fix` * | `?from=`, `{column, problem, was, typed_in, value, value_in}` | Fixes a batch of one group, and returns `{done, next}` |
| `POST T/repairs/dismiss` * | `?from=`, `{column, problem, was, typed_in}` | Dismisses a batch. Leave out `was` or `typed_in` to match any |
| `POST R/fix` | `{column, was, value, value_in}` | Replaces or accepts a flagged value. `value_in` is optional |
| `POST R/dismiss` | `{column, was}` | Takes a `check_merge`, or a late edit to a deleted column, off the list |

- **Values** are sent as texts, numbers or null, and always come back as texts or null.
- **An edit** gives the layout and revision that its author was looking at, and only the values that
  differ from those count. A write to a row returns `{row, conflicts, repairs}`. `conflicts` has the
  values that you edited and someone else had changed too. Make your next edit to the returned `row`.
- **In a repair,** `column` is the id from the list and `was` is the listed `value`. If either has
  changed since, it gets 409 `stale_repair`. The problems are `not_a_number`, `not_a_choice`,
  `no_separator`, `out_of_range`, `column_deleted` and `check_merge`, and in older layouts also
  `no_equivalent`.
- **Lists** of tables, rows and repairs take `?limit=` (up to 200) and `?from=`, which is the last
  page's `next`. A page may be short or even empty, so go on until `next` is null.
- **To retry a write safely,** send an `idempotency-key` header. Keys are remembered for 14 days.

## Columns and changes

A column is `{"name": "note"}`, `{"name": "load", "type": "number", "unit": "lb"}` or
`{"name": "rush", "type": "choice", "choices": ["Low", "High"]}`.

| `op` | Other fields | Notes |
|-|-|-|
| `add` | `column`: a column | |
| `delete` | `column`: a name | |
| `rename` | `column`, `to`: names | |
| `retype` | `column`, `to`: a column, `mapping` | The optional mapping replaces values, as in `{"asap": "High"}`. This also changes a column's choices |
| `change_unit` | `column`, `unit`, `subtract`, `multiply`, `divide`, `add` | The last four are optional: new = (old − subtract) × multiply ÷ divide + add |
| `split` | `column`, `into`: two columns, `separator`, `at` | Cuts a text column at the `"first"` separator (the default) or the `"last"` |
| `combine` | `columns`: two names, `into`: a name, `separator`, `at` | Makes a text column. `at` says how older layouts cut it |
| `set_places` | `column`, `places` | Shows a number column to 0 to 6 decimal places. Null takes the setting off |

## Decimal places

After `{"op": "set_places", "column": "load", "places": 1}`, a load of 544.310844 reads "544.3", and
one of 7 reads "7.0". The column keeps its id, and its description has `places` in the layouts that
have the setting. No number changes, and no row gets a new revision.

- **Rows** in those layouts have exactly that many places, rounded from the full number. Halves round
  to even, 0 places has no point, and a zero has no minus sign. Empty and flagged values stay as they are.
- **The full number** is kept, and you may still type six places. Conflicts and the repair list give
  it, and so does any layout without the setting.
- **Sending back the figure that you read isn't an edit,** even as "544.30", so the full number stays.
  Any other number is one. To make the load exactly 544.3, edit it in a layout without the setting.
- **A rename** keeps the setting. A change of unit, a retype or a combination works from the full
  number, and makes a column without it.

## Repairing in bulk

Look at the summary, decide once for each group, and let the service convert. This goes on from the
table above, where `load` was column 2 in pounds and is now column 5 in kilograms.

```sh
for n in 1 2 3; do api $TABLE/rows --json '{"layout": 1, "values": {"load": "1,200"}}'; done
api $TABLE/repairs/summary    # one group: column 5, not_a_number, "1,200", typed in 2, count 3

# Repeats a request until its `next` is null.
bulk() {
  next=
  while [ "$next" != None ]; do
    reply=$(api "$TABLE/repairs/$1?from=$next" --json "$2"); echo "$reply"
    next=$(echo "$reply" | field '["next"]') || return
  done
}

# "1,200" meant 1200 pounds, so each load becomes "544.310844".
bulk fix '{"column": 5, "problem": "not_a_number", "was": "1,200", "typed_in": 2,
  "value": 1200, "value_in": 2}'
bulk dismiss '{"column": 3, "problem": "check_merge"}'    # all of that column's, once they're checked
```

- **A group** is the entries with the same column, problem, exact value and `typed_in`. The summary
  has `{column, problem, value, typed_in, count}` for each, largest first, and then by column id,
  problem, value and `typed_in` id. `total` counts the entries that pass the filters, in any group.
- **`value_in`** says which column a single or bulk fix is typed in. It has to be the fixed column, or
  one that it came from by retypes and changes of unit alone. Without it, 1200 would be kilograms.
- **A bulk fix** does to each entry what a single fix would, and null empties the value. But it gets
  400 if the value would be flagged in today's column, and 409 `stale_repair` if the column isn't
  one of today's. A value that someone has corrected meanwhile no longer matches, and stays.
- **A bulk dismissal** is for `column_deleted` and `check_merge`, and a bulk fix for the other problems.
- **A batch** changes up to 1,000 rows, all or none, and gives each one new revision. `done` counts
  entries. It may be short or even empty, so go on until `next` is null. Give each batch its own
  `idempotency-key`. Nothing is remembered, so the same misfit is flagged again if it arrives later.

On 100,000 rows of ten short columns, a summary takes about 0.3 s, and fixing 17,000 entries about
2 s. To time them, run `stet build`, and then this in an empty folder, with `PROJECT` set to this one:

    PROGRAM=$PROJECT/tmp/main PORT=8099 URL=http://127.0.0.1:8099 stet run $PROJECT/slow/many_repairs.stet

## Checking a merge

Merging a late edit across a split or a combination is a guess, and can lose words. So if an edit
reaches one of today's columns that way, and replaces a value that had changed since the edit's
revision, that value goes on the repair list as `check_merge`. It's listed even if the merge looks
right, but not if it's empty or is already waiting for that column. These entries follow the row's
other repairs, oldest first, and the edit's reply has them too.

To deal with one, compare its `value` with the row, and put back anything that was lost by an ordinary
edit. Then send the listed column's id and value to `POST R/dismiss`. An entry isn't a flag, so `fix`
doesn't act on it. It stays through edits, fixes and column changes, under the column that it was
listed with. **A row keeps only the latest ten for each column,** so an eleventh pushes out the oldest.

## Limits

A member may design 100 tables. A table may have 1,000 people, 100,000 rows, 500 layouts and 100
columns at once. A column may have 200 choices, a name 100 bytes and a value 4,000. Numbers have six
decimal places and go up to about 9 × 10¹², and a unit's factors have nine places. A row keeps its
1,000 previous revisions, and an edit from an older one gets 409 `revision_expired`. A new table
or a row may be sent in 8 MB, and a change, with its mapping, in 64 KB.

A combination can make a longer value, and an edit may be as long as the value that it replaces. So
editing a whole and its parts in turn can make a value grow further.

A row keeps its value for every column that it has had, and one edit can write 64 MB. That runs out
if dozens of full columns are combined into one. Such a row gets 413 or 507, and can still be read in
the layouts from before that. One that gets 507 also fails its page of the rows and of the repair
list, until it's deleted. A row's `check_merge` entries count too: with about 3,900 full ones waiting,
a late edit or a dismissal gets 413. A row that's too large for a single repair also fails its batch,
with 413 or 422, if it matches. Delete it, or give its id as `from` to go past it.

Nothing limits bytes, and rows and designs are kept in memory. After 499 retypes, one full value takes
over 4 MB, and 499 renames of a full choice column took about 250 MB. So set `JOIN_CODE` if strangers
can reach the server.

A flagged part can pull its neighbour into its column. If "heavy" missed a change of unit and is
combined with "salt", the combined text is flagged too, and so it isn't cut. A later split then has
both words in its first column, and after an edit there, so do the layouts from before the combination.

## What's proved, and what's tested

The numbers are those of the rules in NOTES.md.

**Proved**
- Typing a value, retyping its column or changing its unit never alters what was typed. The value is
  flagged just when it can't be converted, and then its text stays as it was. A text that isn't split
  is kept whole and flagged, and a combination has each part's text, or what was typed for that part
  in the whole (1).
- A row's repairs are its flags in today's columns, its late edits to deleted ones and, last, its
  `check_merge` entries, each with its original text, and there are no more than those. A fix is kept
  as typed, a dismissal changes no value and takes off just what it names, and the row refuses neither
  unless it's stale or too long (1, 3, 9).
- A write's names are looked up in the layout that the client gave. A new column never gets the id of
  an earlier one, and a save changes only the columns that retypes, unit changes, splits and
  combinations link to the edited ones. Late edits to other deleted columns stay on the list (1, 2).
- A read in any layout and a later save agree on a revision's values, so saving them leaves the row
  as it is, even if they were rounded to a column's places. An unchanged row isn't stored again or
  given a new revision (3).
- Bringing a row past a setting of places changes none of its values. What's displayed for a number
  depends only on the full number and the column's places, and a flagged value isn't rounded. The
  rounding step gives the nearest figure, and the even one in a tie. Writing that out is only tested
  (1, 13, 14).
- Once an edit's revision and columns are found, the row takes it unless a value is too long. If
  there's no conflict, the editor's layout has the values that they changed as they typed them, and
  its other values stay. Each later change then converts what the edit changed, up to today's
  columns, or up to a deletion, which marks it for repair. Sending the rounded figure that they saw,
  in any spelling, doesn't count as a change (1, 3, 4).
- If someone else has changed what the editor's layout shows for an edited value, theirs is among the
  conflicts. There's no conflict if nobody has touched the edited values (4).
- If a save replaces one of today's values that had changed since its revision, that value is listed
  in full, unless its column is one that the edit names, or comes from one by retypes and unit
  changes alone. A save lists only newer values that it replaced, and drops an entry only if it
  replaced one in that column, which is left with at least ten (9).
- A fix changes none of today's other values, whichever column it's typed in. A bulk fix touches a row
  only if, in the change itself, it has a flag in the group. A bulk dismissal takes off just the
  entries that match, and changes no value. A batch runs only for the designer, and revises no row
  twice and none of another table (7, 10).
- A column change only adds to the list of changes, and one that's refused does nothing. Bringing a
  row up to date only fills in the new columns, each with what its change converts (1, 5).
- No route rewrites a layout or an earlier revision. Each edit makes the next revision and keeps the
  last, until that expires or its row is deleted (5, 6).
- No route lets anyone but a table's people change its rows, or anyone but its first designer change
  its columns or people. Its rows and columns can only be opened for one of its people, or by the
  store's rules (7).
- `POST /join` makes no account until the join code's check has passed, and while there's a code, only
  its exact bytes match (8).

The proofs are about calls that return, so they don't rule out a panic, which fails its request. They
trust the library's store. They take as given how a number is read and rescaled, and how choices are
matched.

**Checked at run time:** the limits on tables, people and rows, and that a change removes at most one
revision, at each write.

**Only tested**
- That numbers are read and rescaled rightly, that mappings give the right values, that a text is cut
  in the right place, and which combinations are flagged (1).
- That an edit of one part of a text keeps the other's boundary, spaces and spelling (1, 4).
- That the repair list's pages have each repair once, and that a fix takes no late edit off it (1).
- That a layout has all the columns that it should, and that a change is the one that was asked for.
- That a rounded number is written with the right digits, zeros and sign, which changes keep a
  column's places, and that setting them revises no row (13, 14).
- That a new row starts empty, that the routes fetch the revision that the client gave, and that
  their replies show what the row holds (2, 3).
- What an edit with a conflict leaves in the columns that are linked to its own, including how it
  merges with other people's work on the parts of a split. Also that a conflict is reported when the
  editor's layout rounds the other person's change away (4).
- That a column which came through no split or combination gets no `check_merge`. Also those entries'
  order, that none is repeated, that a column keeps just its latest ten, and that they outlast fixes,
  column changes and restarts (9).
- What an edit shows in layouts older than its own, and which of those values are flagged (1, 4).
- That the filters and the summary cover the right entries, and the summary's counts and order.
- That a fix in an earlier unit reaches today's column as a late edit would, and which `value_in` and
  which bulk values are refused.
- That a bulk repair is given the group that was asked for, finds all of its entries and counts them,
  and that each row ends up as a single fix would leave it (10, 11). Also that a batch saves nothing else,
  and where it ends.
- That a bulk repair that's refused or cut off by a crash changes nothing (12).
- That acknowledged writes survive simulated crashes and disk faults (6).
- That a deleted row's revisions are erased.
- That no reply to an outsider depends on what a table holds (7).
- That the join code is read from its setting and its header, that a short one stops the server, and
  that no reply or log shows it (8).

Rules 1 to 5 are tried on generated histories of changes, late edits, fixes and dismissals, both on a
row and through the server, and so are rules 9 and 14 on a row. Rules 10 and 11 are tried on generated
tables. Rounding is compared with a model that works on digits, and merges with one that knows who wrote
each word. Its edits never move a word across a split, so only examples say what the merge should be
when one does.
