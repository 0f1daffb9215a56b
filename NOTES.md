# Notes

## Rules that must always hold
1. A port never holds two strands.
2. A strand is only ever in a port that exists and accepts its connector.
3. No edit of a model removes a port that's in use.
4. A household's loss is the exact sum of the strands and inner paths between it and its source.
5. A cut's list has every household that would lose its light, and nobody else, however long their
   names and contacts.
6. A replacement that's said to fit leaves no household in the dark.
7. Only staff see or change the records, and only an engineer or an admin changes a model.
8. A saved model has at most one way into each port, so a household has at most one light path.
9. Every unit's model is in the catalog and keeps its role, and every household's unit is a terminal.
10. Unless it says `remove_paths=true`, no edit of a model leaves a lit household dark.
11. A removed admin can't see or change anything, and the last admin can never be removed.
12. Unless it says `allow_over_budget=true`, no replacement puts a lit household over budget, or
    further over.
13. The new loss and margin that a check gives a household are just what its trace shows after the
    replacement, and no other household's loss or margin changes.
14. A household whose terminal is joined straight to a lit free port has exactly the loss shown for
    that port, plus the new strand's.
15. A swap of two ports changes nothing but which of those two ports each end is in, and one that's
    refused changes nothing at all.
16. Swapping the same two ports again puts every record back as it was.
17. A write that's retried with its `idempotency-key` within 30 days is never done a second time.
    That leaves out `POST /login`, `/logout` and `/password`, which ignore the key.
18. A request that's refused for a name in its query changes nothing.
19. No password, and no household's name or contact, is ever logged.

## Other rules
- Only one cooperative's staff use the service. Nobody can sign themselves up.
- Staff choose each record's id, and it can't be changed. An id, a port's name or a connector kind
  is 1 to 64 of `a-z 0-9 . _ -`, and begins with a letter or a digit.
- A household's name has up to 200 characters, and other free text up to 1,000, in any script.
- A model has up to 2,048 ports. Each lists the connector kinds that it accepts, up to 16, and a
  strand's end fits if its kind is on that list. No kinds are built in.
- A request's body may have 64 KiB, so a cut can name about 970 ids of the longest kind. A
  replacement may have 400 KB, and a model 4 MB.
- A write that's retried with its `idempotency-key` gets the first reply if that was within 4 MiB,
  which has room for a replacement's 20,000 households. Otherwise it gets 409 `already_done`. If the
  server's memory was half full, that limit is 2,000 bytes.
- Nothing is kept of a request that has a password, so its retry never gets the first reply:
  - `POST /staff` gets 409 `already_done`.
  - `POST /password` gets 401, since the first ended its session. From a new session it gets 403
    `bad_password`, since the old password is now wrong.
  - `POST /login` begins another session.
- A retried `POST /logout` gets 401.
- A key belongs to the account that sent it. Each may have 3,000,000 in 30 days, which is 100,000 a
  day, and one more gets 429.
- A query's names are judged before its values, the path's id and the body, and so before 403
  `outranked`, which depends on those. If several are unknown, the first is the `field`.
- A list whose `from` isn't a `next` that the service gave may start again at the first page.
- One part loses from 0 to 100 dB, so there are no amplifiers. A strand's loss includes its
  connectors, and no loss depends on the wavelength or the direction.
- A source sends light out of every port. A terminal has exactly one port. Neither has inner paths.
- Light takes one inner path each time that it crosses a unit, so paths don't chain. A port that
  light leaves by, which includes both ports of a two-way path, is in only one path.
- So a port has one feed. A model with a standby input, such as a 2:8 splitter, is described with
  the one input that's used.
- A strand has no direction, and may join two ports of one unit. Wiring that leads nowhere or in a
  circle is recorded as it is, and the trace reports it.
- An edit of a model applies to all of its units at once. It can't stop a port from accepting a
  connector that's in it, or change the role of a model that has units.
- An inner path is in use if both of its ports hold a strand on some one unit of the model, whether
  or not light or a household is there. An edit gets 409 `path_in_use` if light could no longer
  cross such a path in each direction that it can today. The message names the two ports and a unit.
- `?remove_paths=true` skips that refusal and no other, and every other refusal comes before it.
  `remove_paths=false` is the same as leaving it out. `1`, `yes` and `on` also mean true, and `0`,
  `no` and `off` false. A value that means neither, or an empty one, gets 400 before the model is
  looked up, as a malformed body does.
- If two people edit one record, the later edit wins with no warning, even over a swap.
- A model can't be deleted while it has units, nor a unit while it has strands or households.
- Several households may share one terminal.
- A source or a terminal model may have a budget of 0 to 100 dB. A PUT that leaves it out removes it,
  and a model that has none is shown without the field.
- A lit household's budget is the smaller of its source's and its terminal's, or the only one given.
  Its margin is that budget less its loss, and below zero it's over budget.
- A household that's over budget is still lit, and a cut still lists it. Budgets refuse nothing but
  a replacement, so an edit of a strand or a model, or a swap of ports, may put a household over.
- `margin_below` never lists a household that has no margin. An empty value gets 400, and so does
  one that doesn't fit in 64 bits.
- A free port's margin goes by its source's budget alone, so a terminal may leave less to spare.
- A cut doesn't list a household that's dark already. A unit that fails cuts all of its strands. An
  unknown id is refused.
- A cut's list shows the records as they were when it was asked for, however long it takes to read.
  If the server stops meanwhile, or the reader loses their sign-in, the reply breaks off and isn't
  valid JSON.
- A model could replace a unit if it has the same role, every strand has a port of its own that
  accepts it, and light still passes between those ports wherever it does today. So a two-way path
  between two of them has to stay two-way. It also has to harm no household.
- A replacement harms a household that's lit today if it would then be over budget, and its margin
  either falls or was null. Budgets are judged only if the model has no other problem, and otherwise
  `households` is empty.
- A replacement may leave a household with no budget, and doesn't judge one that's dark today.
- `?allow_over_budget=true` skips just the `over_budget` problem. It's read as `remove_paths` is.
- A replacement's `households` are those whose light would afterward start at, cross or end at the
  unit. So one that would stay dark isn't listed, even if the unit is its own terminal.
- In a replacement, the technician says which ports change names, and the service doesn't search for
  a way. A port that isn't renamed keeps its name.
- A swap gets 422 `wrong_connector` only if it has no other fault. Text that couldn't be any port's
  name, such as `OUT1`, gets 400 there, as it does in a strand or a replacement.
- Only the operator adds an admin, by starting the server with a new `ADMIN_NAME`. A name that was
  used before changes nothing: it doesn't make that admin newer, or bring back one who was removed.
- An admin may remove any admin who was added before them. Removing oneself or a later admin gets
  403 `outranked`. In all else admins are alike, and each one's `job` reads `admin`.
- Removing an admin leaves the staff whom they added.
- Admins who were saved before admins could be removed count as added at the same time, before any
  new one. They can't remove one another.
- To change the job or forgotten password of other staff, an admin removes and adds them.
- The log's `trail:` line is written just after its change is saved, so a crash between the two
  loses the line. A name or an id in it may be in double quotes.
