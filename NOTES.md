# Notes

## Open questions
- **Which connector kinds are compatible?** The spec doesn't say. The engineer lists the kinds that
  each port accepts, and a strand's end fits if its kind is on that list. Nothing is built in.
- **May a port be fed from two places,** as in a 2:8 splitter with a standby input? The spec gives
  each household one source, so no. Describe such a model with the one input that's used.
- **What does "could replace" mean?** The other model has the same role, every strand has a port of
  its own that accepts it, and light still passes between those ports wherever it does today. The
  technician says which ports change names, and the service doesn't search for a way. The spec has
  no loss budget, so a higher loss is reported and isn't refused.
- **Who uses the service?** One cooperative's staff, since it holds households' names and contacts.
  Nobody can sign themselves up.

## Rules that must always hold
1. A port never holds two strands.
2. A strand is only ever in a port that exists and accepts its connector.
3. No edit of a model removes a port that's in use.
4. A household's loss is the exact sum of the strands and inner paths between it and its source.
5. A cut's list has every household that would lose its light, and nobody else.
6. A replacement that's said to fit leaves no household in the dark.
7. Only staff see or change the records, and only an engineer or an admin changes a model.
