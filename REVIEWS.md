# Reviews

## 2027-01-07, at f3d78de

### Bugs, worst first

Each begins from the network in README.md's first example, where household `1042` has a loss of 608.

1. **A swap that's retried with its key after a day undoes itself, with no warning.**
   - Input: `POST /units/pole-7/swap-ports` with `{"ports":["out1","out2"]}` and
     `idempotency-key: job-1`. Send the same request 25 hours later, as a technician might who lost
     the reply and had no signal until the next day. I ran this in a scene, with `wait`.
   - Right answer: the first reply, or at worst 409 `already_done`, and her loss stays 618. NOTES.md
     allows a retry just those two answers, and README.md calls it safe. Neither has a time limit.
   - What it did: at 23 hours it gave the first reply. At 25 it gave 200 and swapped again, so
     `drop-1` was back in `out1` and her loss was 608.
2. **A cut gives no list if very many households with long contacts are behind it.** This takes
   unusually large data, though all of it is within the limits.
   - Input: add 99,999 households at `ont-1`, each with a `contact` of 400 Devanagari characters.
     Then `POST /cut-check` with `{"strands":["feeder"]}`.
   - Right answer: 200 with all 100,000, by rule 5. NOTES.md sets no limit on a cut's list.
   - What it did: 507 `over_memory`, "ask for less at a time", though the cut names one strand and
     has no pages. With 300 characters it works. With the longest Devanagari names and contacts,
     30,000 households work, 40,000 get 507, and 50,000 got 507 or, once, 500 `over_cpu`.
3. **A retried `POST /staff` doesn't get its first reply.** Nothing is lost or added twice.
   - Input: as the admin, send `{"name":"eng","password":"a long password","job":"engineer"}` twice,
     with one `idempotency-key`.
   - Right answer: the same 201 both times. NOTES.md keeps `already_done` for replies over 4 MiB.
   - What it did: 201, and then 409 `already_done`.

### For the owner to decide

These follow the rules as they're written, but could hurt a user. I saw each one.

- **Should a replacement warn when it leaves a household with no budget?** Give `olt` a budget of
  600, so that her margin is -8. Replacing `olt-1` with a model that has no budget fits, and she
  drops out of `margin_below=0` with the same loss. Putting the old model back gets 409.
- **Should an edit from an old copy be able to undo a swap?** Read `drop-1`, swap `out1` and `out2`,
  and PUT that copy with a new note. It gets 200, and the strand is back in `out1`. You chose that
  the later edit wins, but that was before there were swaps.
- **May a heavily used model become impossible to edit?** With the longest names and 16 connector
  kinds to a port, changing just a closure's description worked with 144,000 strands in its units,
  and got 422 `over_cpu` with 230,400. That's sooner than the 345,000 that README.md gave.

### What else I tried, and found right

- 260,000 random steps over HTTP, with kills and retries, against a model of my own. They compared
  refusals, strands, traces, cuts, free ports, swaps, replacements and pages of `margin_below`.
- Odd JSON, numbers, queries and text: repeated and unknown fields, limits, Devanagari and bad UTF-8.
- Strangers, a technician on others' routes, and restarts with a used or removed `ADMIN_NAME`.
- Swaps that raced each other, their own retries, the removal of their port, and a kill. Retries
  after a new login or a new password.
- A second server on the same data, and each data file cut short or removed. The server either had
  the last write or refused to start.
- The largest model, and 100,000 households behind a trunk of 700 closures of 288 fibers. The
  slowest request took 2.2 s.
