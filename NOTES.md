# Notes

## Rules that must always hold
1. A port never holds two strands.
2. A strand is only ever in a port that exists and accepts its connector, so no edit of a model
   removes a port that's in use.
3. A saved model has at most one way into each port, so a household has at most one light path.
4. Every unit's model is in the catalog and keeps its role, and every household's unit is a
   terminal.
5. A household's loss is the exact sum of the strands and inner paths between it and its source.
6. A cut's list has every household that would lose its light, and nobody else, however long their
   names and contacts.
7. Unless it says `remove_paths=true`, no edit of a model leaves a lit household dark.
8. A replacement that's said to fit leaves no household in the dark.
9. Unless it says `allow_over_budget=true`, no replacement puts a lit household over budget, or
   further over.
10. The new loss and margin that a check gives a household are just what its trace shows after the
    replacement, and no other household's loss or margin changes.
11. A household whose terminal is joined straight to a lit free port has exactly the loss shown for
    that port, plus the new strand's.
12. A swap of two ports changes nothing but which of those two ports each end is in, so swapping
    them again puts every record back. One that's refused changes nothing at all.
13. Only staff see or change the records, and only an engineer or an admin changes a model.
14. A removed admin can't see or change anything, and the last admin can never be removed.
15. No password, and no household's name or contact, is ever logged.
16. A request that's refused for a name in its query changes nothing.
17. A write that's retried with its `idempotency-key` within 30 days is never done a second time.
    That leaves out `POST /login`, `/logout` and `/password`, which ignore the key.

## Other rules
These are the ones that neither SPEC.md nor README.md gives.

### Records
- Staff choose each record's id, and it can't be changed. An id, a port's name or a connector kind
  is 1 to 64 of `a-z 0-9 . _ -`, and begins with a letter or a digit. In a body, any other text
  for one, such as `OUT1`, gets 400.
- A household's name has up to 200 characters and isn't blank, and other free text has up to 1,000,
  in any script.
- Several households may share one terminal.
- A strand has no direction, and may join two ports of one unit. Wiring that leads nowhere or in a
  circle is recorded as it is.
- One part loses from 0 to 100 dB, so there are no amplifiers. A strand's loss includes its
  connectors, and no loss depends on the wavelength or the direction.
- A model can't be deleted while it has units, nor a unit while it has strands or households.
- If two people edit one record, the later edit wins with no warning, even over a swap.

### Models
- A model has up to 2,048 ports. Each lists the connector kinds that it accepts, up to 16, and a
  strand's end fits if its kind is on that list. No kinds are built in.
- A source sends light out of every port. A terminal has exactly one port. Neither has inner paths.
- Light takes one inner path each time that it crosses a unit, so paths don't chain. A port that
  light leaves by, which includes both ports of a two-way path, is in only one path. So a model with
  a standby input, such as a 2:8 splitter, is described with the one input that's used.
- A path is in use whether or not light or a household is there. `path_in_use` names its two ports
  and a unit. Every other refusal comes before it, and `remove_paths` skips no other.

### Budgets and cuts
- A budget is from 0 to 100 dB. A PUT that leaves it out removes it, and a model that has none is
  shown without the field.
- Budgets refuse nothing but a replacement, so an edit of a strand or a model may put a household
  over.
- A replacement may leave a household with no budget. It gets `over_budget` if a lit one had none,
  and would be over its new one.
- `margin_below` never lists a household that has no margin.
- A cut's list shows the records as they were when it was asked for, however long it takes to read.
  If the server stops meanwhile, or the reader loses their sign-in, the reply breaks off and isn't
  valid JSON.

### Requests
- A request's body may have 64 KiB, so a cut can name about 970 ids of the longest kind. A
  replacement may have 400 KB, and a model 4 MB.
- A query's names are judged before its values, the path's id and the body, and so before 403
  `outranked`, which depends on those. If several are unknown, the first is the `field`.
- `remove_paths` and `allow_over_budget` also take `1`, `yes` and `on` for true. `false`, `0`, `no`
  and `off` are the same as leaving them out. Any other value, or an empty one, gets 400 before the
  record is looked up, as a malformed body does.
- An empty `margin_below` gets 400, and so does one that doesn't fit in 64 bits.
- A list whose `from` isn't a `next` that the service gave may start again at the first page.

### Retries
- A key belongs to the account that sent it. Each may have 3,000,000 in 30 days, which is 100,000 a
  day, and one more gets 429.
- A refused write doesn't use up its key. Once one is done, a different write with that key gets 409
  `key_reused`.
- A retry gets the first reply if that was within 4 MiB, which has room for a replacement's 20,000
  households. Otherwise it gets 409 `already_done`. If the server's memory was half full, that limit
  is 2,000 bytes.
- A retried `POST /staff` gets 409 `already_done`, `POST /login` begins another session, and
  `POST /logout` gets 401. So does `POST /password`, since the first ended its session. From a new
  session it gets 403 `bad_password`, since the old password is now wrong.

### Staff and the log
- Only one cooperative's staff use the service. Nobody can sign themselves up, and only the operator
  adds an admin.
- An admin who tries to remove themselves or a later admin gets 403 `outranked`. In all else admins
  are alike, and each one's `job` reads `admin`.
- Removing an admin leaves the staff whom they added.
- To change the job or forgotten password of other staff, an admin removes and adds them.
- A `trail:` line is written just after its change is saved, so a crash between the two loses the
  line. A name or an id in it may be in double quotes.
