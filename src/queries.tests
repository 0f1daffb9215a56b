import server/scenarios { Reply, anonymous }
import ./catalog { olt_model, put_model }
import ./helpers { example, her_loss, hire, log_in, with_server }
import ./tour

// The name that a request was refused for.
fn unknown_name(reply: Reply) -> Text {
  expect reply.status() == 400 and reply.text_at("error") == "unknown_name"
  reply.text_at("field")
}

test "a wrong name in a query is refused, after 401 and 403 and before 404" with scenarios {
  with_server(() => {
    admin = example()
    for (target, name) in [
      ("/traces?margin_under=0", "margin_under"),
      ("/traces?limit=5&status=unplugged", "status"),
      ("/households?margin_below=0", "margin_below"),
      ("/units/pole-7?limit=5", "limit"),
      ("/units/pole-8?x=", "x"),
    ] {
      expect unknown_name(admin.get(target)) == name
    }

    _ = hire(admin, "tara", "technician")
    expect anonymous().get("/traces?margin_under=0").status() == 401
    expect put_model(log_in("tara"), "olt", olt_model(), "?x=1").status() == 403
    expect log_in("tara").get("/staff?x=1").status() == 403
    expect admin.get("/traces?margin_below=0&limit=5&from=").status() == 200
    expect anonymous().get("/healthz?x=1").status() == 200
    expect anonymous().post("/login?x=1", "name=tara&password=tara+password", :form).status() == 200
  })
}

test "asking for a dry run changes nothing" with scenarios {
  with_server(() => {
    admin = example()
    pigtail = `{"model":"pigtail","ports":{"in":"tail","out1":"plug"}}`
    expect unknown_name(admin.post("/units/pole-7/replacement?dry_run=true", pigtail)) == "dry_run"
    expect unknown_name(admin.delete("/strands/feeder?dry_run=true")) == "dry_run"
    expect her_loss(admin) == "608"

    expect admin.post("/units/pole-7/replacement?allow_over_budget=true", pigtail).status() == 200
    expect her_loss(admin) == "283"
  })
}

// A route that reads a name refuses it if it comes twice. So every one of these requests is
// refused, unless the name was ignored.
test "each route either reads a name or refuses it, and then changes nothing" with scenarios {
  with_server(() => {
    admin = example()
    names = ["from", "limit", "margin_below", "remove_paths", "allow_over_budget", "id", "dry_run"]
    var taken = List<Text>()
    for stop in tour.reads + tour.writes(admin) + tour.session_ends {
      (client, records) = (log_in("admin"), tour.saved_records())
      for name in names {
        reply = stop.send(client, "?{name}=1&{name}=1")
        expect reply.status() == 400 and reply.text_at("field") == name
        if reply.text_at("error") != "unknown_name" {
          taken.push("{stop.method} {stop.path} {name}")
        }
      }

      expect tour.saved_records() == records
      expect stop.send(client).status() is 200 | 201 | 204
    }

    lists = ["staff", "models", "units", "strands", "households", "traces"]
    paging = lists.flat_map(list => ["from", "limit"].map(name => "GET /{list} {name}"))
    others: List<Text> = [
      "GET /traces margin_below",
      "POST /units/pole-7/replacement-check allow_over_budget",
      "PUT /models/spare remove_paths",
      "POST /units/ont-2/replacement allow_over_budget",
    ]

    expect taken == paging + others
  })
}

test "a name is judged as it reads once it's decoded" with scenarios {
  with_server(() => {
    admin = example()
    for query in ["", "&", "&limit=5&&", "%6cimit=5", "from=a%26x%3D1"] {
      expect admin.get("/traces?{query}").status() == 200
      expect admin.call("HEAD", "/traces?{query}", "").status() == 200
    }

    for (query, name) in [
      ("x", "x"),
      ("x=1&y=1", "x"),
      ("Limit=5", "Limit"),
      ("limit+=5", "limit "),
      ("?limit=5", "?limit"),
      ("margin_below%3D0", "margin_below=0"),
      ("limit=0&x=1", "x"),
      ("%E0%A4%98=1", "घ"),
    ] {
      expect unknown_name(admin.get("/traces?{query}")) == name
      expect admin.call("HEAD", "/traces?{query}", "").status() == 400
    }

    for query in ["=1", "%ff=1", "%zz=1"] {
      expect admin.get("/traces?{query}").text_at("error") == "unknown_name"
    }

    expect admin.get("/traces?x=1").body == admin.post("/cut-check", `{"x":1}`).body
  })
}
