# Fiber Equipment Catalog

An HTTP service for a broadband cooperative. Engineers describe each model of equipment by its
ports and inner paths, and technicians record the installed units and the strands between them. The
service traces each household's light back to its source, totals the loss and judges it against the
optics' budget. It lists who a cut would affect, checks whether another model could replace a unit,
and shows how much loss a new drop can afford.

## Running it

    stet build
    ADMIN_NAME=admin ADMIN_PASSWORD='a long password' tmp/main

It listens on `HOST` and `PORT` (127.0.0.1:8080), and keeps its data in the folder `DATA` (data/).
The two `ADMIN_` settings add an admin, and are only needed once. To serve other machines, put it
behind a proxy that does TLS, and set `STET_BEHIND_PROXY=https`.

The log keeps a trail of who changed what. Each write has a line with its caller's id and the id in
its path. `GET /staff` says whose each id is. An added model, unit, strand or household gets another
line once it's saved, and so does a removed account:

    trail: caller m066483594407… added household 1001
    trail: removed account m066483594407… named tech-1

The log never has a password, or a household's name or contact. It keeps a household's id even once
the household is gone, so use a member number for the id, and not a name. An id of up to 63
characters is logged whole. One of 64 may be shortened to its first 46 and a hash.

### Replacing an admin

An admin may remove any admin who was added before them. If one has left, or their password is lost
or stolen:

1. Restart the server with a new `ADMIN_NAME` and `ADMIN_PASSWORD`. That adds the newest admin, whom
   nobody can remove. A name that someone has now, or that was ever given as `ADMIN_NAME`, changes
   nothing, not even a password. So someone who lost theirs needs a new name too.
2. Log in as the new admin, find the old one's `id` in `GET /staff`, and send `DELETE /staff/:id`.
   They're shut out at once.
3. Go through the rest of `GET /staff`. The old admin chose the first password of everyone they
   added, so remove any account that you don't know, and remove and add again any whose password
   they may know.

If a later admin is on the staff already, they can begin at step 2. Admins who were saved by a
version that couldn't remove them count as added at the same time, so it takes a new one to remove
them. Don't go back to such a version once you've added another admin, who couldn't log in there.

## An example

Every loss is a whole number of hundredths of a decibel, so `"loss_cdb": 350` is 3.50 dB.

```sh
token=$(curl -s 127.0.0.1:8080/login --json '{"name":"admin","password":"a long password"}' |
  sed 's/.*"token":"\([^"]*\)".*/\1/')
api() { path=$1; shift; curl -s -H "Authorization: Bearer $token" "127.0.0.1:8080$path" "$@"; echo; }

api /models --json '{"id":"olt","role":"source","ports":{"pon":{"accepts":["sc-upc"]}}}'
api /models --json '{"id":"ont","role":"terminal","ports":{"pon":{"accepts":["sc-apc"]}}}'
api /models --json '{"id":"1x2","role":"passive",
  "ports":{"in":{"accepts":["splice"]},"out1":{"accepts":["sc-apc"]},"out2":{"accepts":["sc-apc"]}},
  "paths":[{"from":"in","to":"out1","loss_cdb":350},{"from":"in","to":"out2","loss_cdb":360}]}'
api /models --json '{"id":"pigtail","role":"passive",
  "ports":{"tail":{"accepts":["splice"]},"plug":{"accepts":["sc-apc"]}},
  "paths":[{"from":"tail","to":"plug","loss_cdb":25,"two_way":true}]}'

api /units --json '{"id":"olt-1","model":"olt","location":"the office"}'
api /units --json '{"id":"pole-7","model":"1x2"}'
api /units --json '{"id":"ont-1","model":"ont"}'
api /households --json '{"id":"1042","name":"Maya Gurung","contact":"ward 3","unit":"ont-1"}'
api /strands --json '{"id":"feeder","loss_cdb":215,
  "a":{"unit":"olt-1","port":"pon","connector":"sc-upc"},
  "b":{"unit":"pole-7","port":"in","connector":"splice"}}'
api /strands --json '{"id":"drop-1","loss_cdb":43,
  "a":{"unit":"pole-7","port":"out1","connector":"sc-apc"},
  "b":{"unit":"ont-1","port":"pon","connector":"sc-apc"}}'

api /households/1042/trace                        # lit, with a loss of 43 + 350 + 215 = 608
api /cut-check --json '{"strands":["feeder"]}'    # Maya Gurung
api /units/pole-7/replacement-check --json '{"model":"pigtail","ports":{"in":"tail","out1":"plug"}}'
```

## Budgets

A source or a terminal model may have a `budget_cdb`, which is the most loss that its optics work
with. A lit household's budget is the smaller of the two, or the only one given, and its margin is
that less its loss. Below zero it's over budget, though it still traces as `lit`. To go on with the
example:

```sh
api /models/olt -X PUT --json '{"role":"source","ports":{"pon":{"accepts":["sc-upc"]}},"budget_cdb":2800}'
api '/traces?margin_below=2200'    # 1042, with a margin of 2800 - 608 = 2192
api /units/pole-7/free-ports       # out2, with a loss of 575 and a margin of 2225
```

A replacement doesn't fit if it would put a lit household over budget, or further over. In an
emergency, add `?allow_over_budget=true`. A free port's margin goes by the source's budget alone, so
allow for a terminal that has a smaller one.

A replacement doesn't judge households that are dark at the time. So after a repair, look at
`/traces?margin_below=0` for any that have come back over budget.

Models that were saved before there were budgets have none. Once you've given one a budget, a
version from before then won't open the data.

## Swapping two ports

If two drops turn out to be the other way round from what's recorded, swap them in one change:

```sh
api /units/pole-7/swap-ports --json '{"ports":["out1","out2"]}'    # 1042's loss is now 618
```

Either port may be free. Each end keeps its connector, and each strand its id, loss and note. A swap
records what's on the pole, so it may leave a household dark or over budget. Sending it again undoes
it, so use an `idempotency-key` if you may have to retry.

Its refusals come in this order: 400 without exactly two names, 404 for an unknown unit, and then
422 `unknown_port`, `same_port`, or `wrong_connector` if an end's new port doesn't accept it.

## Routes

An engineer may do all that a technician may, and an admin all that an engineer may.

| Route | Who | Body, or what it gives |
|-|-|-|
| `POST /login` | anyone | `name`, `password`. It gives a bearer `token` |
| `POST /logout`, `POST /password` | technician | The second takes `old_password`, `new_password` |
| `GET`, `POST /staff`; `DELETE /staff/:id` | admin | `name`, `password`, `job` (`technician` or `engineer`) |
| `GET /models`, `GET /models/:id` | technician | |
| `POST /models`; `PUT`, `DELETE /models/:id` | engineer | `id`, `description`, `role`, `ports`, `paths`, `budget_cdb`. A PUT also takes `?remove_paths=true` |
| `GET`, `POST /units`; `GET`, `PATCH`, `DELETE /units/:id` | technician | `id`, `model`, `location`. A PATCH takes just `location` |
| `POST /units/:id/swap-ports` | technician | `ports`, a list of two names. It gives the unit, as `GET /units/:id` does |
| `GET`, `POST /strands`; `GET`, `PUT`, `DELETE /strands/:id` | technician | `id`, `a`, `b`, `loss_cdb`, `note` |
| `GET`, `POST /households`; `GET`, `PUT`, `DELETE /households/:id` | technician | `id`, `name`, `contact`, `unit` |
| `GET /households/:id/trace` | technician | Gives `status`, `loss_cdb`, `budget_cdb`, `margin_cdb`, `ends_at`, and the `steps` from the household back |
| `GET /traces` | technician | Gives the same for every household, without the steps. `?margin_below=N` keeps those with a margin less than N |
| `GET /units/:id/free-ports` | technician | Gives the `ports` that hold no strand, each with `port`, `accepts`, and the `loss_cdb` and `margin_cdb` of any light that leaves by it |
| `POST /cut-check` | technician | `strands`, `units`. It gives the `households` that would go dark |
| `POST /units/:id/replacement-check` | technician | `model`, and `ports` from old names to new. It gives `fits`, `problems`, the old and new loss of the `paths` in use, and the old and new loss and margin of the `households` whose light would meet the unit. It also takes `?allow_over_budget=true` |
| `POST /units/:id/replacement` | technician | The same. If the model fits, the unit takes it and its strands move to the new ports |
| `GET /healthz` | anyone | |

- A model's `role` is `source`, `passive` or `terminal`.
- A trace's `status` is `lit`, or says what's at `ends_at`: `unplugged` (no strand), `dead_end`
  (no inner path leads there, as in a splitter that's the wrong way round) or `looped`.
- A cut lists up to 100,000 households in one reply, whatever their names and contacts. A larger one
  isn't refused, but it isn't promised either.
- A replacement's problems are `different_role`, `missing_port`, `wrong_connector`, `shared_port`
  and `missing_path`. If it has none of those, it has `over_budget` for each `household` it harms.
- A PUT takes the whole record without its `id`.
- A PUT of a model gets 409 `path_in_use` if it drops or reverses an inner path that has a strand in
  both ports on some unit, or makes such a path one-way. To correct a path that was entered wrongly,
  add `?remove_paths=true`. That may leave households dark.
- A list gives `items` and `next`, and takes `?limit=` (up to 200) and `?from=` with the last `next`.
- A refusal is `{"error": code, "message": …}`.
- On a route that needs a sign-in, a name that it doesn't take, in the query or the body, gets 400
  `unknown_name` with that name as `field`. That comes after 401 and 403, and before any record is
  looked up.
- To retry a write safely, send the same `idempotency-key` header each time. A key lasts 30 days,
  and after that the write would be done again. The first reply is kept that long too, so it may name
  a household that has since been deleted. Each key takes about 500 bytes of memory, plus its reply.
  No reply is kept for a request that has a password (see NOTES.md).

NOTES.md has the finer rules.

## What's proved, and what isn't

These are proved, assuming that the store's library works as documented. The numbers are those of
the rules in NOTES.md. A household is *lit* if its path reaches a source, however much it loses on
the way. So one that stays lit may still go over budget.

- **The records (1, 2, 3, 8, 9).** No change that any route makes can put two strands in one port,
  or leave a strand in a port that doesn't exist or doesn't accept its connector. So no edit of a
  model removes a port in use. Nor can one save a model with two ways into a port, change the role
  of a model that has units, or leave a unit without its model or a household without a terminal.
- **Valid work is accepted.** A model, unit, strand or household that you add or edit is saved as
  you gave it, and one that you delete is gone. Such a change is refused just when:
  - it would break a rule above, or remove a path in use (see the next point);
  - the id is taken or unknown; or
  - a model's ports, paths or budget don't suit each other or its role.

  This leaves out changing a unit's location, which is only tested.
- **Paths in use (10).** Without `remove_paths`, an edit of a model is refused if light could no
  longer cross a path in use in each direction that it can today. So it leaves every lit household
  lit. An edit that's refused changes nothing.
- **Traces (4).** A trace is an unbroken chain of recorded strands and inner paths, with their
  recorded losses, from the household's unit. It's `lit` just when a path brings the household light
  from a source. It's then that path, and its loss is the exact sum. A dark trace has no loss, and
  the reason that it gives is true of the port where it stops.
- **Budgets.** A lit household's budget is the smaller of its source's and its terminal's, or the
  only one given. Its margin is that less its loss. A dark household has neither.
- **Cuts (5).** A household is listed just when it traces as `lit` today, and wouldn't once the
  cut's strands, and those of its units, were gone. A cut that names something is refused just when
  one of its ids is unknown.
- **When a model fits (12).** The check says that a model fits just when it:
  - has the same role;
  - gives every strand in the unit a port of its own that accepts it;
  - keeps every inner path between two ports in use; and
  - puts no lit household over budget or further over, unless you say `allow_over_budget`.

  It goes by the port names that you give, so a model that doesn't fit might with other names.
- **Replacements (6).** A replacement is made just when the model fits, and changes only the unit's
  model and its strands' ports. The check lists just the paths in use that both models have, with
  their true old and new losses. Every lit household stays lit, along the same strands, and its loss
  changes by just what was listed for the paths that it takes.
- **A replacement's households (13).** If the role, ports and paths fit, the check lists just the
  households whose light would then start at, cross or end at the unit. Otherwise it lists none.
  Their old and new losses and margins are what their traces show before and after, and no other
  household's loss or margin changes.
- **Free ports (14).** A unit's list has just its ports that hold no strand. Each has the true loss
  of the light that leaves by it, and its margin by the source's budget alone, or neither if it's
  dark. Join a terminal straight to a lit one, and its households have exactly that loss plus the
  new strand's, as long as nothing was edited or deleted meanwhile.
- **Swapping ports (15, 16).** A swap is made just when it names two different ports of a known
  unit, and each end's new port accepts it. An end that was in either port is then in the other, and
  nothing else in any model, unit, strand or household changes. One that's refused changes nothing.
  Swapping the same ports straight afterward, in either order, is accepted and puts every record back.
- **Strangers (part of 7).** Every route but `POST /login` and `GET /healthz` needs a sign-in.

Where the proofs stop:
- The proofs about accepted work, paths in use, traces, cuts, replacements, free ports and swaps are
  of the functions that the handlers call. Reading the request and writing the reply are only tested.
- They cover the calls that return. That a trace or a cut always finishes, without a panic, is only
  tested.
- They rely on the records being as the first point says. That's proved of a new server and of every
  change, but nothing checks the saved data again at startup.
- A valid request may still be refused, if it's over a limit on size (see NOTES.md), if it takes too
  long or needs too much memory (see the figures below), or if the disk is full.

This is checked on every change, and isn't proved: only an engineer or an admin changes a model.
The rules about the records are checked on every change too, as well as being proved.

These are only tested:
- That a dark trace begins at the terminal's real port.
- That a cut or a replacement lists each household once and in order. That a replacement lists each
  path once for each direction, so a two-way path twice, and which `problems` it gives.
- That a cut's reply has the whole of its list, with 100,000 households of any size.
- Which households `margin_below` lists, and its pages. The order of free ports, and their `accepts`.
- That a cut along a trunk costs about one pass over it, however many units or strands it names, and
  that judging a replacement's households costs a few.
- That a change other than a replacement or a swap leaves other records alone.
- Which refusal an edit of a model gets, and which path and unit its message names.
- Which refusal a swap gets.
- That a write isn't done again when it's retried with its `idempotency-key` within 30 days (17).
  That leaves out `/login`, `/logout` and `/password`, which ignore the key.
- That a wrong name in a query is refused, and changes nothing (18).
- What the log has, and what it never has (19).
- Which admin may remove which, that a removed one is shut out, and that the last one stays (11).
  Just the choice of a new admin's rank is proved: it's above that of all the staff who are listed.
- Signing in, which job may call each route, and that outsiders can't tell that a household exists.
- That acknowledged work survives a crash or a power loss, and that simultaneous work is safe.

In case a claim says the wrong thing, the service is also compared with a slow, plain network. The
random work adds, edits and deletes every kind of record, swaps ports, draws flawed models, and
compares the refusals, the rows, the traces, the cuts, the free ports, and a replacement's losses and
margins. Random restarts and removals compare the admins with a plain list.

With 100,000 households on four cores, it used 90 MB. A trace took under a millisecond, a cut of
the whole network 0.5 s, and an edit of the model that every household used 0.4 s. On a trunk of
288 fibers, a cut that named all 500 of its closures took 1 s.

With 100,000 households that had the longest names and contacts in Devanagari, it used 420 MB. A cut
of them all came to 365 MB, and took about 0.5 s and 10 MB more memory. Until a cut's list has been
read, the old version of any record that's changed stays in memory too.

With 100,000 households that had the longest ids, behind 2,047-way splitters and trunks of 500 units,
it used about 200 MB. A check or a replacement with 20,000 of them behind the unit took about 0.5 s.
Other writes wait for a replacement, and it's refused with `over_cpu` after 5 s. A page of
`margin_below` that had to pass over every household took about 1 s.

An edit of a model checks all of its units and their strands, and is refused with `over_cpu` if that
takes over a second. That happened with 600,000 units of one model, and with 230,400 strands between
units that had the longest names. An edit that drops a free path, without `remove_paths`, goes over
the units once more, and takes about 40% longer.

`stet test --scripts` leaves out the slowest check, which is of the largest possible cut:

    stet build
    PROGRAM=tmp/main DATA=$(mktemp -d) PORT=8081 URL=http://127.0.0.1:8081 stet run slow/widest_cut.stet
