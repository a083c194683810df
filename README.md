# Table with changing columns

This is an HTTP service for a team that shares a table whose columns keep changing. The table's designer
may split a name in two, turn free text into choices or change a number's unit, while its contributors
are still editing offline.

Each change of columns makes a new numbered *layout*, and each edit of a row makes a new *revision*.
Older layouts can still be read and written. So when a *late edit* arrives, which was made in an older
layout or revision, the service converts it to today's columns. A value that won't convert is kept as it
was typed, flagged, and put on a *repair list*.

## Try it

Start the server from this folder. Once it has been built, it listens at http://127.0.0.1:8080.

    stet run

Then run these commands in another terminal. They need curl and Python 3, and a server on which nobody
has signed up as "ann" yet.

```sh
# Ann signs up. `api` sends a request as her, and `field` picks a value out of a reply.
field() { python3 -c "import json, sys; print(json.load(sys.stdin)$1)"; }
TOKEN=$(curl -s 127.0.0.1:8080/join --json '{"name": "ann", "password": "a long password"}' | field '["token"]')
api() { route=$1; shift; curl -s "127.0.0.1:8080$route" -H "Authorization: Bearer $TOKEN" "$@"; echo; }

# She makes a table with a driver and a load in pounds, and adds a row.
TABLE=/tables/$(api /tables --json '{"name": "Deliveries", "columns":
  [{"name": "driver"}, {"name": "load", "type": "number", "unit": "lb"}]}' | field '["id"]')
ROW=$TABLE/rows/$(api $TABLE/rows --json '{"layout": 1, "values": {"driver": "Al Roe", "load": 10}}' | field '["row"]["id"]')

# She splits the name and moves to kilograms, which makes layouts 2 and 3.
api $TABLE/changes --json '{"layout": 1, "change":
  {"op": "split", "column": "driver", "separator": " ", "into": [{"name": "first"}, {"name": "last"}]}}'
api $TABLE/changes --json '{"layout": 2, "change":
  {"op": "change_unit", "column": "load", "unit": "kg", "multiply": 0.45359237}}'

# A late edit arrives, which was made in layout 1.
api $ROW -X PATCH --json '{"layout": 1, "revision": 1, "values": {"driver": "Cher", "load": 100}}'
api $ROW               # Today, first is "Cher" and is flagged, and load is "45.359237".
api "$ROW?layout=1"    # In layout 1, driver is "Cher" and load is "100".
api $TABLE/repairs     # "Cher" is listed in column 3, since it has no space to split at.

# She accepts "Cher" as a first name, which takes it off the list.
api $ROW/fix --json '{"column": 3, "was": "Cher", "value": "Cher"}'
```

## Settings

The server reads its settings from the environment. `HOST` and `PORT` say where it listens, `HOSTS` lists
the names that it answers to, and `DATA` is the folder for its data (data/ by default).

Set `JOIN_CODE` to close sign-up, and give the code to those whom you invite. `POST /join` then gets 403
unless its `join-code` header has exactly that code. Logging in never needs it. The server won't start
with a code of under 16 bytes, and no header can carry one that has a space at either end. If it's
unset or empty, anyone may sign up.

## Routes

`POST /join` and `POST /login` take `{name, password}` and return a bearer token, which `POST /logout`
ends. `GET /healthz` needs no token. Below, T is `/tables/:id` and R is `T/rows/:id`. Only a table's
designer may use those marked *.

| Route | Body or query | What it does |
|-|-|-|
| `POST /tables` | `{name, columns}` | Creates a table, with you as its designer |
| `GET /tables` | | Lists your tables |
| `GET T` | `?layout=` | Shows a layout's columns |
| `POST T/changes` * | `{layout, change}` | Makes a new layout. `layout` has to be the current one |
| `GET T/changes` | | Lists the changes so far |
| `GET T/people` | | Lists the designer and the contributors |
| `POST T/people` * | `{name}` | Adds a member as a contributor |
| `DELETE T/people/:id` * | | Removes one |
| `POST T/rows` | `{layout, values}` | Adds a row |
| `GET T/rows` | `?layout=` | Lists the rows |
| `GET R` | `?layout=&revision=` | Shows `{id, layout, revision, values, flags}` |
| `PATCH R` | `{layout, revision, values}` | Edits a row. The body may be just what `GET` returned |
| `DELETE R` | | Deletes a row. Its earlier revisions are erased in the background |
| `GET T/repairs` | `?column=&problem=` | Lists `{row, column, problem, value, original, typed_in}` |
| `GET T/repairs/summary` | `?column=&problem=` | Returns `{total, groups}`, with the 200 largest groups |
| `POST T/repairs/fix` * | `?from=`, `{column, problem, was, typed_in, value, value_in}` | Fixes a batch of one group, and returns `{done, next}` |
| `POST T/repairs/dismiss` * | `?from=`, `{column, problem, was, typed_in}` | Dismisses a batch. Leave out `was` or `typed_in` to match any |
| `POST R/fix` | `{column, was, value, value_in}` | Replaces or accepts a flagged value. `value_in` is optional |
| `POST R/dismiss` | `{column, was}` | Takes a `check_merge`, or a late edit to a deleted column, off the list |

- **Values** are sent as texts, numbers or null, and always come back as texts or null.
- **An edit** gives the layout and revision that its author was looking at, and only the values that
  differ from those count. A write to a row returns `{row, conflicts, repairs}`. `conflicts` has the
  values that you edited and someone else had changed too. Make your next edit to the returned `row`.
- **In a repair,** `column` is the id from the list and `was` is the listed `value`. If either has
  changed since, it gets 409 `stale_repair`. The problems are `not_a_number`, `not_a_choice`,
  `no_separator`, `out_of_range`, `column_deleted` and `check_merge`, and in older layouts also
  `no_equivalent`.
- **Lists** of tables, rows and repairs take `?limit=` (up to 200) and `?from=`, which is the last
  page's `next`. A page may be short or even empty, so go on until `next` is null.
- **To retry a write safely,** send an `idempotency-key` header. Keys are remembered for 14 days.

## Columns and changes

A column is `{"name": "note"}`, `{"name": "load", "type": "number", "unit": "lb"}` or
`{"name": "rush", "type": "choice", "choices": ["Low", "High"]}`.

| `op` | Other fields | Notes |
|-|-|-|
| `add` | `column`: a column | |
| `delete` | `column`: a name | |
| `rename` | `column`, `to`: names | |
| `retype` | `column`, `to`: a column, `mapping` | The optional mapping replaces values, as in `{"asap": "High"}`. This also changes a column's choices |
| `change_unit` | `column`, `unit`, `subtract`, `multiply`, `divide`, `add` | The last four are optional: new = (old − subtract) × multiply ÷ divide + add |
| `split` | `column`, `into`: two columns, `separator`, `at` | Cuts a text column at the `"first"` separator (the default) or the `"last"` |
| `combine` | `columns`: two names, `into`: a name, `separator`, `at` | Makes a text column. `at` says how older layouts cut it |
| `set_places` | `column`, `places` | Shows a number column to 0 to 6 decimal places. Null takes the setting off |

An edited text is cut at the same `at` as a new one, unless someone has set its boundary elsewhere.

A retype can't skip a change of unit. If a column came by retypes from a number with a unit, a retype
to a number with any other unit, or none, gets 400. Retype it to the unit that the message names, and
then change the unit. **That check doesn't see through a split or a combination.** A split, and a retype
of what a split or a combination made, take their units as you give them. So 10 lb that's combined into
a text and split out as kilograms is 10 kg, with no flag.

## Decimal places

After `{"op": "set_places", "column": "load", "places": 1}`, a load of 544.310844 reads "544.3", and
one of 7 reads "7.0". The column keeps its id, and its description has `places` in the layouts that
have the setting. No number changes, and no row gets a new revision.

- **Rows** in those layouts have exactly that many places, rounded from the full number. Halves round
  to even, 0 places has no point, and a zero has no minus sign. Empty and flagged values stay as they are.
- **The full number** is kept, and you may still type six places. Conflicts and the repair list give
  it, and so does any layout without the setting.
- **Sending back the figure that you read isn't an edit,** even as "544.30", so the full number stays.
  Any other number is one. To make the load exactly 544.3, edit it in a layout without the setting.
- **A rename** keeps the setting. A change of unit, a retype or a combination works from the full
  number, and makes a column without it.

## Repairing in bulk

Look at the summary, decide once for each group, and let the service convert. This goes on from the
table above, where `load` was column 2 in pounds and is now column 5 in kilograms.

```sh
for n in 1 2 3; do api $TABLE/rows --json '{"layout": 1, "values": {"load": "1,200"}}'; done
api $TABLE/repairs/summary    # one group: column 5, not_a_number, "1,200", typed in 2, count 3

# Repeats a request until its `next` is null.
bulk() {
  next=
  while [ "$next" != None ]; do
    reply=$(api "$TABLE/repairs/$1?from=$next" --json "$2"); echo "$reply"
    next=$(echo "$reply" | field '["next"]') || return
  done
}

# "1,200" meant 1200 pounds, so each load becomes "544.310844".
bulk fix '{"column": 5, "problem": "not_a_number", "was": "1,200", "typed_in": 2,
  "value": 1200, "value_in": 2}'
bulk dismiss '{"column": 3, "problem": "check_merge"}'    # all of that column's, once they're checked
```

- **A group** is the entries with the same column, problem, exact value and `typed_in`. The summary
  has `{column, problem, value, typed_in, count}` for each, largest first, and then by column id,
  problem, value and `typed_in` id. `total` counts the entries that pass the filters, in any group.
- **`value_in`** says which column a single or bulk fix is typed in. It has to be the fixed column, or
  one that it came from by retypes and changes of unit alone. Without it, 1200 would be kilograms.
- **A bulk fix** does to each entry what a single fix would, and null empties the value. But it gets
  400 if the value would be flagged in today's column, and 409 `stale_repair` if the column isn't
  one of today's. A value that someone has corrected meanwhile no longer matches, and stays.
- **A bulk dismissal** is for `column_deleted` and `check_merge`, and a bulk fix for the other problems.
- **A batch** changes up to 1,000 rows, all or none, and gives each one new revision. `done` counts
  entries. It may be short or even empty, so go on until `next` is null. Give each batch its own
  `idempotency-key`. Nothing is remembered, so the same misfit is flagged again if it arrives later.

On 100,000 rows of ten short columns, a summary takes about 0.3 s, and fixing 17,000 entries about
2 s. To time them, run `stet build`, and then this in an empty folder, with `PROJECT` set to this one:

    PROGRAM=$PROJECT/tmp/main PORT=8099 URL=http://127.0.0.1:8099 stet run $PROJECT/slow/many_repairs.stet

## Checking a merge

Merging a late edit across a split or a combination is a guess, and can lose words. So if an edit
reaches one of today's columns that way, and replaces a value that had changed since the edit's
revision, that value goes on the repair list as `check_merge`. It's listed even if the merge looks
right, but not if it's empty or is already waiting for that column. These entries follow the row's
other repairs, oldest first, and the edit's reply has them too.

To deal with one, compare its `value` with the row, and put back anything that was lost by an ordinary
edit. Then send the listed column's id and value to `POST R/dismiss`. An entry isn't a flag, so `fix`
doesn't act on it. It stays through edits, fixes and column changes, under the column that it was
listed with. **A row keeps only the latest ten for each column,** so an eleventh pushes out the oldest.

## Limits

### Sizes

A member may design 100 tables. A table may have 1,000 people, 100,000 rows, 500 layouts and 100
columns at once. A column may have 200 choices, a name 100 bytes and a value 4,000. Numbers have six
decimal places and go up to about 9 × 10¹², and a unit's factors have nine places. A row keeps its
1,000 previous revisions, and an edit from an older one gets 409 `revision_expired`. A new table
or a row may be sent in 8 MB, and a change, with its mapping, in 64 KB.

A combination can make a longer value, and an edit may be as long as the value that it replaces. So
editing a whole and its parts in turn can make a value grow further.

A row keeps its value for every column that it has had, and one edit can write 64 MB. That runs out
if dozens of full columns are combined into one. Such a row gets 413 or 507, and can still be read in
the layouts from before that. One that gets 507 also fails its page of the rows and of the repair
list, until it's deleted. A row's `check_merge` entries count too: with about 3,900 full ones waiting,
a late edit or a dismissal gets 413. A row that's too large for a single repair also fails its batch,
with 413 or 422, if it matches. Delete it, or give its id as `from` to go past it.

Nothing limits bytes, and rows and designs are kept in memory. After 499 retypes, one full value takes
over 4 MB, and 499 renames of a full choice column took about 250 MB. So set `JOIN_CODE` if strangers
can reach the server.

### Splits and combinations

- **A corrected spelling can be lost.** After a split into numbers, correcting "9:5" to "9:05" in the
  older layout doesn't survive an edit of the hour. That layout then shows "10:5".
- **Correcting a lone second part in an older layout moves it, or its start, to the first column.** If a
  row has only the last name "Van Dyke", correcting the whole name to "Van Dijk" makes "Van" the first
  name. Correcting "Smyth" to "Smith" makes all of it the first name, and flags it.
- **Deleting a split's first column takes the texts that weren't split off the repair list.** Repair
  them first.
- **A flagged part can pull its neighbour into its column.** If "heavy" missed a change of unit and is
  combined with "salt", the combined text is flagged too, and so it isn't cut. A later split then has both
  words in its first column, and after an edit there, so do the layouts from before the combination.
- **Combinations that an earlier version of this service stored keep their values and flags.** If one
  joined a split's parts after the first was converted, it still clears the flag of a text that wasn't
  split, even in a new row. So "1200" in pounds can pass for kilograms. To find those rows, look up the
  combination's layout in `GET T/changes`, and list the rows in the layout before it, with
  `GET T/rows?layout=`. There they're still flagged `no_separator`.

### Retries

- A retry gets 409 `already_done`, and not the first reply, once its author has been removed from any
  table, or if that reply was over 1 MiB. The write isn't done twice.
- A member has 100,000 idempotency keys in 14 days, and then gets 429.

## What's proved, and what's tested

`stet prove` checks the proofs, and `stet test --scripts` runs the tests. The numbers are those of the
rules in NOTES.md.

### Proved

These are proved about a row in memory:
- **Converting keeps what you typed.** A retype or a change of unit flags a value just when it can't
  convert it, and then leaves its text alone. A text that can't be split is kept whole and flagged, and
  a combination leaves out neither part. Each flag in today's columns is among the row's repairs (1).
- **An edit stays with its own columns,** and those that column changes link to them. So an edit to a
  deleted column never reaches a newer one with the same name (2).
- **Saving exactly what you read changes nothing,** in any layout, even if its numbers were rounded (3).
- **A late edit is taken,** unless a value is too long. If it has no conflict, what you changed is
  passed on through each later change, and the other values in your layout stay as they were. Sending
  the rounded figure that you read, or a value that your layout already shows, isn't a change (4).
- **Replacing someone's work is reported.** If you replace a value in your layout whose text has changed
  since you read it, or whose flag has come or gone, you get a conflict. If you replace one of today's
  values across a split or a combination, and its text had changed, it's listed as `check_merge` (4, 9).
- **A column change alters no value that a row had** (5).
- **A repair spares the rest of the row.** A fix changes none of today's other values, and a dismissal
  changes no value. A bulk repair only touches a row that has a matching entry at that moment (3, 10).
- **Rounding works from the full number,** and picks the nearest figure, or the even one in a tie (13).

These are proved for every route:
- **No layout or earlier revision is rewritten.** A revision is kept until it expires or its row is
  deleted (5, 6).
- **Only a table's people change its rows,** and only its designer changes its columns or people. Its
  rows and columns are only read for one of its people, or to check these rules (7).
- **Nobody signs up without passing the join code's check,** which only the exact code does (8).

The proofs trust the library's store, and take as given how numbers are read and rescaled, and how
choices are matched. They don't rule out a panic, which fails its request, or any of the limits above.
The quotas on tables, people and rows aren't proved, but are checked at each write.

### Only tested

Take everything else as only tested, and these above all:
- The routes pass on the right row, revision and values, and store and show the result.
- A column change is the one that was asked for, and a retype that would skip a unit is refused.
- Numbers are read, rescaled and written rightly, and mappings give the right values.
- A text is cut in the right place, and an edit of one part keeps the other (14).
- A value that missed a change of unit stays flagged through later combinations and edits (15).
- An edit shows the right values in older layouts, and a conflicting one is merged rightly with others'
  work. It gets a conflict even if your layout hides their change (4).
- The repair list's pages, filters and summary are complete, and `check_merge` entries last until
  they're dismissed or pushed out (9).
- A bulk repair finds its whole group, and changes nothing if it's refused. A bulk fix does what single
  fixes would (10 to 12).
- Acknowledged writes survive simulated crashes and disk faults, and a deleted row's revisions are
  erased (6).
- No reply to an outsider depends on what a table holds, and no reply or log shows the join code (7, 8).

Many tests make up histories of column changes, late edits and repairs, and check the rules at each step.
Rounding and merging are also compared with simple models. The model of merging never moves a word
across a split, so only examples test that.
