# Notes

## Open questions
- **Which connector kinds are compatible?** The spec doesn't say. The engineer lists the kinds that
  each port accepts, and a strand's end fits if its kind is on that list. Nothing is built in.
- **May a port be fed from two places,** as in a 2:8 splitter with a standby input? The spec gives
  each household one source, so no. Describe such a model with the one input that's used.
- **What does "could replace" mean?** The other model has the same role, every strand has a port of
  its own that accepts it, and light still passes between those ports wherever it does today. The
  technician says which ports change names, and the service doesn't search for a way. The spec has
  no loss budget, so a higher loss is reported and isn't refused.
- **Who uses the service?** One cooperative's staff, since it holds households' names and contacts.
  Nobody can sign themselves up.
- **How does an admin lose access?** Today they never do: nobody can remove an admin or reset their
  password, not even the operator. One who leaves can still read and change everything. The
  alternative is to let the operator add an admin of a higher rank, who may remove the others.
- **May an edit of a model leave households dark?** The spec protects only ports, so yes, and with
  no warning. A PUT that leaves out `paths` removes them all, from every unit of that model. The
  alternative is to refuse to remove a path between two ports in use, as a replacement does, but
  then a wrong path couldn't be corrected without unplugging it.
- **Should an edit from an old copy be refused?** Today the later edit wins, and the earlier one is
  lost with no warning. The alternative is a version on each record, which a PUT has to send back.
- **May a household's id be in the log?** The log names the record that each edit or delete is
  about. So an id that's a family's name, like `gurung`, stays there after the household is deleted.
  The alternative is to log no ids, and lose the trail of who changed what.

## Rules that must always hold
1. A port never holds two strands.
2. A strand is only ever in a port that exists and accepts its connector.
3. No edit of a model removes a port that's in use.
4. A household's loss is the exact sum of the strands and inner paths between it and its source.
5. A cut's list has every household that would lose its light, and nobody else.
6. A replacement that's said to fit leaves no household in the dark.
7. Only staff see or change the records, and only an engineer or an admin changes a model.
8. A saved model has at most one way into each port, so a household has at most one light path.
9. Every unit's model is in the catalog and keeps its role, and every household's unit is a terminal.

## Other rules
- Staff choose each record's id, and it can't be changed. An id, a port's name or a connector kind
  is 1 to 64 of `a-z 0-9 . _ -`, and begins with a letter or a digit.
- A household's name has up to 200 characters, and other free text up to 1,000, in any script.
- A model has up to 2,048 ports, each of which accepts up to 16 connector kinds.
- A request's body may have 64 KiB, so a cut can name about 970 ids of the longest kind. A
  replacement may have 400 KB, and a model 4 MB.
- A list whose `from` isn't a `next` that the service gave may start again at the first page.
- One part loses from 0 to 100 dB, so there are no amplifiers. A strand's loss includes its
  connectors, and no loss depends on the wavelength or the direction.
- A source sends light out of every port. A terminal has exactly one port. Neither has inner paths.
- Light takes one inner path each time that it crosses a unit, so paths don't chain. A port that
  light leaves by, which includes both ports of a two-way path, is in only one path.
- A strand has no direction, and may join two ports of one unit. Wiring that leads nowhere or in a
  circle is recorded as it is, and the trace reports it.
- An edit of a model applies to all of its units at once. It can't stop a port from accepting a
  connector that's in it, or change the role of a model that has units. It may change or remove any
  inner path, even if a household then traces as dark.
- If two people edit one record, the later edit wins.
- A model can't be deleted while it has units, nor a unit while it has strands or households.
- Several households may share one terminal.
- A cut doesn't list a household that's dark already. A unit that fails cuts all of its strands. An
  unknown id is refused.
- In a replacement, a port that isn't renamed keeps its name, and only ports that hold a strand
  matter. A two-way path between two of those has to stay two-way.
- Only the operator adds an admin, by starting the server with a new `ADMIN_NAME`, and no admin can
  remove another. To change someone's job or forgotten password, an admin removes and adds them.
