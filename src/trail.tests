import server/scenarios { Checkpoint, TestClient, anonymous, checkpoint, set_disk_fault, start }
import ./helpers { example, hire, items, log_in, with_server }
import ./tour

fn lines_with(since: Checkpoint, texts: [Str]) -> List<Text> {
  since.log_lines().filter(line => texts.all(text => line.contains(text)))
}

test "the log says who deleted a household, even once they're removed" with scenarios {
  name = each("tech-1", "तारा श्रेष्ठ", "n".repeat(64))
  with_server(() => {
    admin = example()
    since = checkpoint()
    id = hire(admin, name, "technician")
    expect log_in(name).delete("/households/1042").status() == 204
    expect admin.delete("/staff/{id}").status() == 204
    expect lines_with(since, ["DELETE /households", id, "on 1042"]).size == 1
    expect lines_with(since, [id, name]).size == 1
  })
}

test "the log names an admin whom a later one removes, and none who stays" with scenarios {
  with_server(() => {
    start(["ADMIN_NAME=later", "ADMIN_PASSWORD=later password"])
    (later, since) = (log_in("later"), checkpoint())
    staff = later.get("/staff")
    (first_id, later_id) = (staff.text_at("items.0.id"), staff.text_at("items.1.id"))
    expect log_in("admin").delete("/staff/{later_id}").status() == 403
    expect later.delete("/staff/{first_id}").status() == 204
    expect lines_with(since, [first_id, "admin"]).size == 1
    expect lines_with(since, [later_id, "later"]) == []
  })
}

test "the log says who added each record, once, and has no name or contact" with scenarios {
  with_server(() => {
    since = checkpoint()
    admin = example()
    admin_id = admin.get("/staff").text_at("items.0.id")
    for record in ["model 1x2", "unit pole-7", "strand feeder"] {
      expect lines_with(since, [admin_id, "added", record]).size == 1
    }

    id = hire(admin, "tara", "technician")
    tara = log_in("tara")
    keyed = tara.with_header("idempotency-key", "job-1")
    household = `{"id":"1001","name":"Test Name","contact":"ward 9","unit":"ont-1"}`
    for _ in 0..2 { expect keyed.post("/households", household).status() == 201 }
    expect tara.post("/households", household).status() == 409

    expect lines_with(since, ["added", "household 1001"]) is [line] and line.contains(id)
    expect not since.was_logged("Test Name") and not since.was_logged("ward 9")
  })
}

// The records and the accounts that the service lists, in the trail's words.
data Listed { records: List<Text>, accounts: List<Text> }

fn listed(admin: TestClient) -> Listed {
  records = ["model", "unit", "strand", "household"].flat_map(kind => {
    items(admin.get("/{kind}s")).map(record => "{kind} {record.text_at("id")}")
  })

  accounts = items(admin.get("/staff")).map(person => {
    "account {person.text_at("id")} named {person.text_at("name")}"
  })

  Listed { records, accounts }
}

// Expects the trail to tell of just the records that come and the accounts that go.
fn watch(admin: TestClient, work: fn()) {
  (before, since) = (listed(admin), checkpoint())
  work()
  after = listed(admin)
  admin_id = admin.get("/staff").text_at("items.0.id")
  added = after.records.filter(record => not before.records.has(record))
  removed = before.accounts.filter(account => not after.accounts.has(account))
  expect since.log_lines().filter_map(line => copy line.cut_text("trail: ").1)
    == added.map(record => "caller {admin_id} added {record}")
      + removed.map(account => "removed {account}")
}

test "the trail is true of every write, whether it's refused, done or retried" with scenarios {
  with_server(() => {
    since = checkpoint()
    admin = example()
    for i, write in tour.writes(admin) {
      keyed = admin.with_header("idempotency-key", "job-{i}")
      watch(admin, () => {
        expect write.send(anonymous()).status() == 401
        expect write.send(keyed, "?name=Sita").status() == 400
        set_disk_fault(:full)
        expect write.send(keyed).status() == 507
        set_disk_fault(:ok)
      })

      for client in [keyed, keyed, admin] {
        watch(admin, () => { _ = write.send(client) })
      }
    }

    for stop in tour.reads + tour.session_ends { _ = stop.send(log_in("admin")) }
    secrets = [
      "Maya", "Sita", "ward 4", "ward 5", "admin password", "long password", "other password",
    ]
    expect secrets.filter(text => since.was_logged(text)) == []
  })
}
