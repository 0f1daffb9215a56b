# Reviews

## 2027-01-07, at f3d78de

### Bugs, worst first

Each begins from the network in README.md's first example, where household `1042` has a loss of 608.

1. **A swap that's retried with its key after a day undoes itself, with no warning.**
   - Input: `POST /units/pole-7/swap-ports` with `{"ports":["out1","out2"]}` and
     `idempotency-key: job-1`. Send the same request 25 hours later, as a technician might who lost
     the reply and had no signal until the next day. I ran this in a scene, with `wait`.
   - Right answer: the first reply, or at worst 409 `already_done`, and her loss stays 618. NOTES.md
     allows a retry just those two answers, and README.md calls it safe. Neither has a time limit.
   - What it did: at 23 hours it gave the first reply. At 25 it gave 200 and swapped again, so
     `drop-1` was back in `out1` and her loss was 608.
2. **A cut gives no list if very many households with long contacts are behind it.** This takes
   unusually large data, though all of it is within the limits.
   - Input: add 99,999 households at `ont-1`, each with a `contact` of 400 Devanagari characters.
     Then `POST /cut-check` with `{"strands":["feeder"]}`.
   - Right answer: 200 with all 100,000, by rule 5. NOTES.md sets no limit on a cut's list.
   - What it did: 507 `over_memory`, "ask for less at a time", though the cut names one strand and
     has no pages. With 300 characters it works. With the longest Devanagari names and contacts,
     30,000 households work, 40,000 get 507, and 50,000 got 507 or, once, 500 `over_cpu`.
3. **A retried `POST /staff` doesn't get its first reply.** Nothing is lost or added twice.
   - Input: as the admin, send `{"name":"eng","password":"a long password","job":"engineer"}` twice,
     with one `idempotency-key`.
   - Right answer: the same 201 both times. NOTES.md keeps `already_done` for replies over 4 MiB.
   - What it did: 201, and then 409 `already_done`.

### For the owner to decide

These follow the rules as they're written, but could hurt a user. I saw each one.

- **Should a replacement warn when it leaves a household with no budget?** Give `olt` a budget of
  600, so that her margin is -8. Replacing `olt-1` with a model that has no budget fits, and she
  drops out of `margin_below=0` with the same loss. Putting the old model back gets 409.
- **Should an edit from an old copy be able to undo a swap?** Read `drop-1`, swap `out1` and `out2`,
  and PUT that copy with a new note. It gets 200, and the strand is back in `out1`. You chose that
  the later edit wins, but that was before there were swaps.
- **May a heavily used model become impossible to edit?** With the longest names and 16 connector
  kinds to a port, changing just a closure's description worked with 144,000 strands in its units,
  and got 422 `over_cpu` with 230,400. That's sooner than the 345,000 that README.md gave.

### What else I tried, and found right

- 260,000 random steps over HTTP, with kills and retries, against a model of my own. They compared
  refusals, strands, traces, cuts, free ports, swaps, replacements and pages of `margin_below`.
- Odd JSON, numbers, queries and text: repeated and unknown fields, limits, Devanagari and bad UTF-8.
- Strangers, a technician on others' routes, and restarts with a used or removed `ADMIN_NAME`.
- Swaps that raced each other, their own retries, the removal of their port, and a kill. Retries
  after a new login or a new password.
- A second server on the same data, and each data file cut short or removed. The server either had
  the last write or refused to start.
- The largest model, and 100,000 households behind a trunk of 700 closures of 288 fibers. The
  slowest request took 2.2 s.

## 2027-01-07, at fc31b1d

I looked where the review above didn't, and found no new bug. The code hasn't changed since, so its
three bugs are still open.

### For the owner to decide

I saw each of these, beginning from the network in README.md's first example.

- **Is the log enough for your trail of who changed what?** Have the technician `tara` delete `1042`,
  and then remove her. The log shows her only by an id such as `m066482f9c08…`, and `GET /staff` no
  longer says whose that was. Adding her again, as for a forgotten password, gives her a new id.
  Also, the line for adding a household doesn't say which one, and an id of the full 64 characters
  is logged as its first 46 and a hash. That's the server library's way of logging.
- **Should a replacement warn when it's made while the unit is unplugged?** Give `olt` a budget of
  2800. Replacing `pole-7` with a splitter whose paths lose 3000 gets 409. Delete `feeder`, as during
  a repair, and the same replacement gets 200 with no `problems` and no `households`. Put `feeder`
  back, and her margin is -458. Rule 12 allows that, since she was dark at the time.
- **Should dropping a budget take a flag, as dropping a path in use does?** Give `olt` a budget of
  600, so that `margin_below=0` lists her. PUT `olt` with a new description, and forget `budget_cdb`.
  It gets 200, and the list is empty though her loss is the same. Your ticket asked for that.

### What else I tried, and found right

- Data from the build at c755dc2, opened by this one, with its admins, sessions and retry keys. Going
  back to dde7100 worked without a budget, and was refused with one.
- Requests held half sent for 5 to 300 s, while their sender was removed, logged out or changed
  their password. All were refused, most with 503 and some with 401.
- Staff names and passwords in Devanagari and with odd characters. An `ADMIN_NAME` that a technician
  had, that differed from a used one by case, or that first came with too short a password.
- 100,000 households, on four cores and on one: eight cuts, checks, replacements, model edits or
  `margin_below` lists at once, and each among other traffic. All got 200, within 2.2 s.
- 25 kills during or just after a replacement that moved 1,565 strands with 100,000 households behind
  them. Each was saved whole or not at all, and its retry left it done just once.
- Paging through 100,000 households while others were added and deleted, and 300 edits of the
  largest model, after which memory and the data folder had stopped growing.
- Full memory and a limit on a file's size. Writes got 507, and none that was acknowledged was lost.
  With just 64 MB, all of it used, logins got 503, even after a restart. With 256 MB they worked.
- A data folder reached through a link, and `STET_BEHIND_PROXY=https`. When the folder was moved and
  replaced while in use, one more write went to the moved folder, and the rest got 503.
- Repeated and odd query flags, odd idempotency keys, and a retry of a swap that had changed nothing.
