# Fiber Equipment Catalog

This is an HTTP service for a broadband cooperative that builds its fiber network from whatever
equipment it can get. It traces each household's light back to its source, and totals the loss on
the way. It also lists who a cut would affect, checks whether another model could replace a unit,
and shows how much loss a new connection can afford.

It keeps four kinds of record:

- A **model** is a kind of equipment, which an engineer describes by its ports and the inner paths
  between them. Its role is `source` if it sends light, `passive` if it passes light on, as a
  splitter does, or `terminal` if that's where light reaches a home.
- A **unit** is one installed piece of a model.
- A **strand** is a fiber between two ports. Each of its ends has a kind of connector.
- A **household** is served by a terminal. It's *lit* if light reaches it from a source, however
  much is lost on the way, and otherwise it's *dark*.

Every loss is a whole number of hundredths of a decibel, so `"loss_cdb": 350` is 3.50 dB.

## Tracing a household

Build the server and start it. The two `ADMIN_` settings add an admin, and are only needed once.

    stet build
    ADMIN_NAME=admin ADMIN_PASSWORD='a long password' tmp/main

In another terminal, log in and record a small network. Its light goes from the office, through a
splitter on a pole, to Maya Gurung's house.

```sh
token=$(curl -s 127.0.0.1:8080/login --json '{"name":"admin","password":"a long password"}' |
  sed 's/.*"token":"\([^"]*\)".*/\1/')
api() { path=$1; shift; curl -s -H "Authorization: Bearer $token" "127.0.0.1:8080$path" "$@"; echo; }

api /models --json '{"id":"olt","role":"source","ports":{"pon":{"accepts":["sc-upc"]}}}'
api /models --json '{"id":"ont","role":"terminal","ports":{"pon":{"accepts":["sc-apc"]}}}'
api /models --json '{"id":"1x2","role":"passive",
  "ports":{"in":{"accepts":["splice"]},"out1":{"accepts":["sc-apc"]},"out2":{"accepts":["sc-apc"]}},
  "paths":[{"from":"in","to":"out1","loss_cdb":350},{"from":"in","to":"out2","loss_cdb":360}]}'
api /models --json '{"id":"pigtail","role":"passive",
  "ports":{"tail":{"accepts":["splice"]},"plug":{"accepts":["sc-apc"]}},
  "paths":[{"from":"tail","to":"plug","loss_cdb":25,"two_way":true}]}'

api /units --json '{"id":"olt-1","model":"olt","location":"the office"}'
api /units --json '{"id":"pole-7","model":"1x2"}'
api /units --json '{"id":"ont-1","model":"ont"}'
api /households --json '{"id":"1042","name":"Maya Gurung","contact":"ward 3","unit":"ont-1"}'
api /strands --json '{"id":"feeder","loss_cdb":215,
  "a":{"unit":"olt-1","port":"pon","connector":"sc-upc"},
  "b":{"unit":"pole-7","port":"in","connector":"splice"}}'
api /strands --json '{"id":"drop-1","loss_cdb":43,
  "a":{"unit":"pole-7","port":"out1","connector":"sc-apc"},
  "b":{"unit":"ont-1","port":"pon","connector":"sc-apc"}}'

api /households/1042/trace
```

The last reply says that she's `lit`, with a `loss_cdb` of 608. Its `steps` go from her house back
to the office: 43 along `drop-1`, 350 through the splitter and 215 along `feeder`.

A dark household's trace has no loss, and its `status` says what's wrong at the port in `ends_at`.
It's `unplugged` if that port has no strand, and `looped` if the way back comes round to it again.
It's `dead_end` if no inner path leads there, as in a splitter that's the wrong way round.

The examples below go on with this network.

## Checking a cut

Name some strands or units, and you get the households that are lit now and would go dark without
them. A unit that fails takes all of its strands with it. An unknown id is refused.

```sh
api /cut-check --json '{"strands":["feeder"]}'    # Maya Gurung
```

## Replacing a unit

Name the new model, and give the new name of each port whose name changes. The service doesn't
search for names that would work, so a model that doesn't fit might fit with others.

```sh
api /units/pole-7/replacement-check --json '{"model":"pigtail","ports":{"in":"tail","out1":"plug"}}'
```

This one fits, and would bring her loss down to 283. To make the replacement, send the same body to
`/units/pole-7/replacement`. A model fits if it has none of these `problems`:

| Problem | What's wrong with the new model |
|-|-|
| `different_role` | Its role isn't that of the current one. |
| `missing_port` | It has no port for one of the unit's strands. |
| `wrong_connector` | A strand's new port doesn't accept its connector. |
| `shared_port` | Two strands would be in one port. |
| `missing_path` | Light couldn't cross it between two ports that hold strands, in a direction that it can today. |
| `over_budget` | It would put a lit `household` over budget, or further over. |

The reply has the old and new loss of the `paths` in use. If the role, ports and paths fit, it also
has the old and new loss and margin of the `households` whose light would then start at, cross or
end at the unit. Budgets are judged only in that case.

## Budgets

A source or a terminal model may have a `budget_cdb`, which is the most loss that its optics work
with. A lit household's budget is the smaller of the two, or the only one given, and its *margin* is
that less its loss. Below zero it's over budget, though it still traces as `lit`.

```sh
api /models/olt -X PUT --json '{"role":"source","ports":{"pon":{"accepts":["sc-upc"]}},"budget_cdb":2800}'
api '/traces?margin_below=2200'    # 1042, with a margin of 2800 - 608 = 2192
api /units/pole-7/free-ports       # out2, with a loss of 575 and a margin of 2225
```

A free port is one that holds no strand. Its margin goes by the source's budget alone, so allow for
a terminal that has a smaller one.

In an emergency, add `?allow_over_budget=true` to a replacement or its check, which skips just the
`over_budget` problem. A replacement doesn't judge households that are dark at the time. So after a
repair, look at `/traces?margin_below=0` for any that have come back over budget.

## Swapping two ports

If two strands turn out to be the other way round from what's recorded, swap them in one change:

```sh
api /units/pole-7/swap-ports --json '{"ports":["out1","out2"]}'    # 1042's loss is now 618
```

Either port may be free. Each end keeps its connector, and each strand its id, loss and note. A swap
records what's on the pole, so it may leave a household dark or over budget. Sending it again undoes
it, so use an `idempotency-key` header if you may have to retry.

Its refusals come in this order: 400 without exactly two names, 404 for an unknown unit, and then
422 `unknown_port`, `same_port`, or `wrong_connector` if an end's new port doesn't accept it.

## Editing a model

An edit applies to all of the model's units at once. An inner path is *in use* if both of its ports
hold a strand on some one unit. An edit gets 409 `path_in_use` if it drops or reverses such a path,
or makes it one-way. To correct a path that was entered wrongly, add `?remove_paths=true`. That may
leave households dark.

## Routes

An engineer may do all that a technician may, and an admin all that an engineer may.

| Route | Who | Body, or what it gives |
|-|-|-|
| `POST /login` | anyone | `name`, `password`. It gives a bearer `token` |
| `POST /logout`, `POST /password` | technician | The second takes `old_password`, `new_password` |
| `GET`, `POST /staff`; `DELETE /staff/:id` | admin | `name`, `password`, `job` (`technician` or `engineer`) |
| `GET /models`, `GET /models/:id` | technician | |
| `POST /models`; `PUT`, `DELETE /models/:id` | engineer | `id`, `description`, `role`, `ports`, `paths`, `budget_cdb`. A PUT also takes `?remove_paths=true` |
| `GET`, `POST /units`; `GET`, `PATCH`, `DELETE /units/:id` | technician | `id`, `model`, `location`. A PATCH takes just `location` |
| `POST /units/:id/swap-ports` | technician | `ports`, a list of two names. It gives the unit, as `GET /units/:id` does |
| `GET`, `POST /strands`; `GET`, `PUT`, `DELETE /strands/:id` | technician | `id`, `a`, `b`, `loss_cdb`, `note` |
| `GET`, `POST /households`; `GET`, `PUT`, `DELETE /households/:id` | technician | `id`, `name`, `contact`, `unit` |
| `GET /households/:id/trace` | technician | Gives `status`, `loss_cdb`, `budget_cdb`, `margin_cdb`, `ends_at`, and the `steps` from the household back |
| `GET /traces` | technician | Gives the same for every household, without the steps. `?margin_below=N` keeps those with a margin less than N |
| `GET /units/:id/free-ports` | technician | Gives the `ports` that hold no strand, each with `port`, `accepts`, and the `loss_cdb` and `margin_cdb` of any light that leaves by it |
| `POST /cut-check` | technician | `strands`, `units`. It gives the `households` that would go dark |
| `POST /units/:id/replacement-check` | technician | `model`, and `ports` from old names to new. It gives `fits`, `problems`, `paths` and `households`. It also takes `?allow_over_budget=true` |
| `POST /units/:id/replacement` | technician | The same. If the model fits, the unit takes it and its strands move to the new ports |
| `GET /healthz` | anyone | |

- A PUT takes the whole record without its `id`.
- A list gives `items` and `next`, and takes `?limit=` (up to 200) and `?from=` with the last `next`.
- A refusal is `{"error": code, "message": …}`.
- On a route that needs a sign-in, a name that it doesn't take, in the query or the body, gets 400
  `unknown_name` with that name as `field`. That comes after 401 and 403, and before any record is
  looked up.
- To retry a write safely, send the same `idempotency-key` header each time. A key lasts 30 days,
  and after that the write would be done again. The first reply is kept that long too, so it may name
  a household that has since been deleted. Each key takes about 500 bytes of memory, plus its reply.
  No reply is kept for a request that has a password (see NOTES.md).

NOTES.md has the finer rules.

## Running it for a cooperative

The server listens on `HOST` and `PORT` (127.0.0.1:8080), and keeps its data in the folder `DATA`
(data/). To serve other machines, put it behind a proxy that does TLS, and set
`STET_BEHIND_PROXY=https`.

### The log

The log keeps a trail of who changed what. Each write has a line with its caller's id and the id in
its path. `GET /staff` says whose each id is. An added model, unit, strand or household gets another
line once it's saved, and so does a removed account:

    trail: caller m066483594407… added household 1001
    trail: removed account m066483594407… named tech-1

The log never has a password, or a household's name or contact. It keeps a household's id even once
the household is gone, so use a member number for the id, and not a name. An id of up to 63
characters is logged whole. One of 64 may be shortened to its first 46 and a hash.

### Replacing an admin

An admin may remove any admin who was added before them. If one has left, or their password is lost
or stolen:

1. Restart the server with a new `ADMIN_NAME` and `ADMIN_PASSWORD`. That adds the newest admin, whom
   nobody can remove. A name that someone has now, or that was ever given as `ADMIN_NAME`, changes
   nothing, not even a password. So someone who lost theirs needs a new name too.
2. Log in as the new admin, find the old one's `id` in `GET /staff`, and send `DELETE /staff/:id`.
   They're shut out at once.
3. Go through the rest of `GET /staff`. The old admin chose the first password of everyone they
   added, so remove any account that you don't know, and remove and add again any whose password
   they may know.

If a later admin is on the staff already, they can begin at step 2.

### Data from older versions

- Models that were saved before there were budgets have none. Once you've given one a budget, a
  version from before then won't open the data.
- Admins who were saved by a version that couldn't remove them count as added at the same time, so
  it takes a new one to remove them. Don't go back to such a version once you've added another
  admin, who couldn't log in there.

### Size and speed

A cut lists up to 100,000 households in one reply, whatever their names and contacts. A larger one
isn't refused, but it isn't promised either. Until its list has been read, the old version of any
record that's changed stays in memory too.

A replacement is refused with `over_cpu` after 5 s, and other writes wait for it.

An edit of a model checks all of its units and their strands, and is refused with `over_cpu` if that
takes over a second. That happened with 600,000 units of one model, and with 230,400 strands between
units that had the longest names. An edit that drops a path that isn't in use, without
`remove_paths`, takes about 40% longer.

These were measured on four cores:

| Network | Memory | Request | Time |
|-|-|-|-|
| 100,000 households | 90 MB | A trace | under 1 ms |
| | | A cut of the whole network | 0.5 s |
| | | An edit of the model that every household uses | 0.4 s |
| 100,000 with the longest names and contacts in Devanagari | 420 MB | A cut of them all, which sends 365 MB and takes 10 MB more memory | 0.5 s |
| 100,000 with the longest ids, behind 2,047-way splitters and chains of 500 units | 200 MB | A replacement or its check, with 20,000 households behind the unit | 0.5 s |
| | | A page of `margin_below` that passes over every household | 1 s |
| A cable of 288 fibers through 500 units | | A cut that names all of those units | 1 s |

## What's proved

The compiler proves these for every possible network, assuming that the library that stores the data
works as documented.

- **The records stay consistent.** No route can put two strands in one port, or leave a strand in a
  port that doesn't exist or doesn't accept its connector. So no edit of a model removes a port in
  use. Nor can a route save a model with two ways into a port, change the role of a model that has
  units, or leave a unit without its model or a household without a terminal.
- **Valid work is accepted.** A model, unit, strand or household that you add or edit is saved as
  you gave it, and one that you delete is gone. Such a change is refused just when it would make the
  records inconsistent or remove a path in use, its id is taken or unknown, or a model's ports,
  paths or budget don't suit each other or its role. Changing a unit's location is only tested.
- **An edit of a model leaves every lit household lit,** unless you say `remove_paths`. Without
  that, it's refused if light could no longer cross a path in use in each direction that it can
  today. An edit that's refused changes nothing.
- **A trace is true.** It's an unbroken chain of recorded strands and inner paths, with their
  recorded losses, from the household's unit. It's `lit` just when a path brings the household light
  from a source. It's then that path, its loss is the exact sum, and its budget and margin are as
  described above. A dark trace has none of the three, and its reason is true of the port where it
  stops.
- **A cut lists the right households.** One is listed just when it traces as `lit` today, and
  wouldn't once the cut's strands, and those of its units, were gone. A cut that names something is
  refused just when one of its ids is unknown.
- **A check says that a model fits just when it does.** That is, with the port names that you give,
  it has the same role, gives every strand a port of its own that accepts it, and keeps every path
  that's in use on the unit. It also puts no lit household over budget or further over, unless you
  say `allow_over_budget`.
- **A replacement leaves every lit household lit.** It's made just when the model fits, and changes
  only the unit's model and its strands' ports. Light takes the same strands as before, and its loss
  changes by just what the check listed for the paths that it takes. The check lists just the paths
  in use that both models have, with their true losses.
- **A check foretells each household's trace.** If the role, ports and paths fit, it lists just the
  households whose light would then start at, cross or end at the unit, and otherwise it lists none.
  Their old and new losses and margins are what their traces show before and after, and no other
  household's loss or margin changes.
- **A free port's loss is true.** A unit's list has just its ports that hold no strand. Each has the
  loss and margin of the light that leaves by it, or neither if there's none. Join a terminal
  straight to one that has light, and its households have exactly that loss plus the new strand's,
  as long as nothing was edited or deleted meanwhile.
- **A swap changes only its two ports.** It's made just when it names two different ports of a known
  unit, and each end's new port accepts it. An end that was in either port is then in the other, and
  nothing else in any record changes. One that's refused changes nothing. Swapping the same ports
  straight afterward, in either order, is accepted and puts every record back.
- **Strangers are kept out.** Every route but `POST /login` and `GET /healthz` needs a sign-in.

The proofs have these limits:

- All but the first and the last are about the functions that the routes call. Reading the request
  and writing the reply are only tested.
- They cover the calls that return. That a trace or a cut always finishes, without a panic, is only
  tested.
- They rely on the records being consistent. That's proved of a new server and of every change, and
  each change is also checked as it's made. But nothing checks the saved data again at startup.
- A valid request may still be refused if it's over a limit on size (see NOTES.md), if it takes too
  long or needs too much memory, or if the disk is full.

That only an engineer or an admin changes a model is checked on every change, and isn't proved.

## What's only tested

- A dark trace begins at the terminal's real port.
- A cut or a replacement lists each household once and in order, and a cut's reply has the whole of
  its list, with 100,000 households of any size.
- A replacement gives the right `problems`, and lists each path once for each direction, so a
  two-way path twice.
- `margin_below` lists the right households, in full pages. Free ports come in order, each with
  what it `accepts`.
- A cut along a long cable costs about one pass over it, however many units or strands it names, and
  judging a replacement's households costs a few.
- A change other than a replacement or a swap leaves other records alone.
- An edit of a model or a swap gets the right refusal, and an edit's names the right path and unit.
- A write isn't done again when it's retried with its `idempotency-key` within 30 days. That leaves
  out `/login`, `/logout` and `/password`, which ignore the key.
- A wrong name in a query is refused, and changes nothing.
- The log has its trail, and never a password or a household's name or contact.
- An admin removes only earlier ones, a removed one is shut out, and the last one stays. Of this,
  it's proved only that a new admin gets a higher rank than all of the staff who are listed.
- Staff can sign in, each route admits just the right jobs, and outsiders can't tell that a
  household exists.
- Acknowledged work survives a crash or a power loss, and simultaneous work is safe.

In case a proof is of the wrong thing, the tests also do random work on both the service and a slow,
plain network. They add, edit and delete every kind of record, replace units, swap ports and draw
flawed models. Then they compare the refusals, the records, the traces, the cuts, the free ports,
and a replacement's losses and margins. Random restarts and removals compare the admins with a plain
list.

`stet prove` runs the proofs, and `stet test --scripts` runs the tests. That leaves out the slowest,
which is of the largest possible cut:

    stet build
    PROGRAM=tmp/main DATA=$(mktemp -d) PORT=8081 URL=http://127.0.0.1:8081 stet run slow/widest_cut.stet
