// What a write gets when it's sent again with its idempotency key.
import server/scenarios { anonymous, count_writes_containing, day, kill, start, wait }
import ./helpers { example, her_loss, hire, install_unit, log_in, put_strand, refusal, with_server }
import ./tour

test "a swap that's retried weeks later isn't undone" with scenarios {
  with_server(() => {
    (path, ports) = ("/units/pole-7/swap-ports", `{"ports":["out1","out2"]}`)
    keyed = example().with_header("idempotency-key", "job-1")
    first = keyed.post(path, ports)
    expect first.status() == 200 and her_loss(keyed) == "618"

    wait(25h)
    second = keyed.post(path, ports)
    expect her_loss(keyed) == "618"
    expect second.status() == 200 and second.body == first.body

    wait(day * 29 - 2h)
    kill()
    start([])
    returned = log_in("admin").with_header("idempotency-key", "job-1")
    third = returned.post(path, ports)
    expect her_loss(returned) == "618"
    expect third.status() == 200 and third.body == first.body
  })
}

test "a late retry of an edit doesn't undo the edit after it" with scenarios {
  with_server(() => {
    admin = example()
    keyed = admin.with_header("idempotency-key", "job-2")
    (a, b) = ("pole-7 out1 sc-apc", "ont-1 pon sc-apc")
    first = put_strand(keyed, "drop-1", a, b, 50)
    expect put_strand(admin, "drop-1", a, b, 60).status() == 200

    wait(day * 10)
    retried = put_strand(keyed, "drop-1", a, b, 50)
    expect retried.status() == 200 and retried.body == first.body
    expect admin.get("/strands/drop-1").int_at("loss_cdb") == 60
    expect her_loss(admin) == "625"
  })
}

test "no write is done again within 30 days, even after a restart" with scenarios {
  delay = each(0s, 25h, day * 30 - 1m)
  with_server(() => {
    admin = example()
    writes = tour.writes(admin)
    replies = List.filled_by(writes.size, i => {
      writes[i].send(admin.with_header("idempotency-key", "job-{i}"))
    })

    records = tour.saved_records()
    wait(delay)
    if each(false, true) { start([]) }
    returned = log_in("admin")
    for i, write in writes {
      retried = write.send(returned.with_header("idempotency-key", "job-{i}"))
      expect tour.saved_records() == records
      if write.body.contains("password") {
        expect refusal(retried) == "409 already_done"
      } else {
        expect retried.status() == replies[i].status() and retried.body == replies[i].body
      }
    }
  })
}

test "a refusal doesn't use up a key, and a write that's done does" with scenarios {
  with_server(() => {
    admin = example()
    keyed = admin.with_header("idempotency-key", "job-1")
    expect refusal(install_unit(keyed, "ont-2", "prism")) == "422 unknown_model"
    expect install_unit(keyed, "ont-2", "ont").status() == 201
    expect refusal(install_unit(keyed, "ont-3", "ont")) == "409 key_reused"
    expect admin.get("/units/ont-3").status() == 404
  })
}

test "a key belongs to one account, and is forgotten after 30 days" with scenarios {
  with_server(() => {
    _ = hire(example(), "tara", "technician")
    for (name, delay, loss) in [
      ("admin", 0s, "618"),
      ("tara", 0s, "608"),
      ("admin", day * 31, "618"),
    ] {
      wait(delay)
      keyed = log_in(name).with_header("idempotency-key", "job-1")
      expect keyed.post("/units/pole-7/swap-ports", `{"ports":["out1","out2"]}`).status() == 200
      expect her_loss(keyed) == loss
    }
  })
}

test "a request that has a password never gets its first reply again" with scenarios {
  with_server(() => {
    hiring = log_in("admin").with_header("idempotency-key", "job-1")
    person = `{"name":"eng","password":"eng password","job":"engineer"}`
    expect hiring.post("/staff", person).status() == 201
    expect refusal(hiring.post("/staff", person)) == "409 already_done"
    expect hiring.get("/staff").body.count(`"eng"`) == 1

    stranger = anonymous().with_header("idempotency-key", "job-2")
    login = `{"name":"eng","password":"eng password"}`
    first_token = stranger.post("/login", login).text_at("token")
    expect stranger.post("/login", login).text_at("token") != first_token

    changing = log_in("eng").with_header("idempotency-key", "job-3")
    change = `{"old_password":"eng password","new_password":"only eng knows"}`
    changed = changing.post("/password", change)
    expect changing.post("/password", change).status() == 401
    expect refusal(changing.with_login(changed).post("/password", change)) == "403 bad_password"

    expect ["eng password", "only eng knows"].all(text => count_writes_containing(text) == 0)
  })
}
