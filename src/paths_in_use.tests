import tasks
import server/scenarios { TestClient }
import ./helpers {
  add_strand, example, her_loss, hire, install_unit, log_in, put_strand, refusal, with_server,
}

const in_and_out2 = `"in":{"accepts":["splice"]},"out2":{"accepts":["sc-apc"]}`
const splitter_ports = in_and_out2 + `,"out1":{"accepts":["sc-apc"]}`
const pigtail_ports = `"tail":{"accepts":["splice"]},"plug":{"accepts":["sc-apc"]}`
const to_out1 = `{"from":"in","to":"out1","loss_cdb":350}`
const both_paths = to_out1 + `,{"from":"in","to":"out2","loss_cdb":360}`
const both_ways = `{"from":"tail","to":"plug","loss_cdb":25,"two_way":true}`
const no_paths = `{"role":"passive","ports":{` + splitter_ports + "}}"

fn passive(ports: Str, paths: Str) -> Text {
  `{"role":"passive","ports":{` + ports + `},"paths":[` + paths + "]}"
}

fn splitter(paths: Str) -> Text { passive(splitter_ports, paths) }
fn pigtail(paths: Str) -> Text { passive(pigtail_ports, paths) }

test "an edit that leaves out the paths is refused, and saves nothing" with scenarios {
  with_server(() => {
    admin = example()
    before = admin.get("/models/1x2").body
    for query in ["", "?remove_paths=false"] {
      reply = admin.put("/models/1x2{query}", no_paths)
      expect refusal(reply) == "409 path_in_use"
      expect reply.text_at("message")
        == "The path from in to out1 has to stay, since both ports hold a strand on unit pole-7."
          + " To remove it anyway, add ?remove_paths=true."
    }

    for query in ["?remove_paths=maybe", "?remove_paths=", "?remove_paths"] {
      expect admin.put("/models/1x2{query}", no_paths).status() == 400
    }

    expect admin.get("/models/1x2").body == before and her_loss(admin) == "608"
  })
}

test "an edit may change a loss, remove a free path, add one, or make one two-way" with scenarios {
  with_server(() => {
    admin = example()
    for (paths, loss) in [
      (`{"from":"in","to":"out1","loss_cdb":370}`, "628"),
      (both_paths, "608"),
      (`{"from":"out1","to":"in","loss_cdb":360,"two_way":true}`, "618"),
    ] {
      expect admin.put("/models/1x2", splitter(paths)).status() == 200
      expect her_loss(admin) == loss
    }
  })
}

test "a path in use is reversed only with remove_paths" with scenarios {
  with_server(() => {
    admin = example()
    reversed = splitter(`{"from":"out1","to":"in","loss_cdb":350}`)
    expect refusal(admin.put("/models/1x2", reversed)) == "409 path_in_use"
    expect admin.put("/models/1x2?remove_paths=true", reversed).status() == 200
    dark = admin.get("/households/1042/trace")
    expect dark.text_at("status") == "dead_end"
    expect dark.json_at("ends_at") == `{"unit":"pole-7","port":"out1"}`

    expect refusal(admin.put("/models/1x2", splitter(both_paths))) == "409 path_in_use"
    expect admin.put("/models/1x2?remove_paths=true", splitter(both_paths)).status() == 200
    expect her_loss(admin) == "608"
  })
}

test "every other refusal comes first, and remove_paths skips none of them" with scenarios {
  with_server(() => {
    admin = example()
    _ = hire(admin, "tara", "technician")

    // Only the later of the two units has a strand in out2.
    _ = install_unit(admin, "pole-8", "1x2")
    expect add_strand(admin, "stub", "pole-8 out2 sc-apc", "pole-8 in splice").status() == 201
    without_out2 = splitter_ports.replace("out2", "out3")

    for query in ["", "?remove_paths=true"] {
      for (id, model, expected) in [
        ("1x2", passive(in_and_out2, ""), "409 port_in_use"),
        ("1x2", passive(without_out2, ""), "409 port_in_use"),
        ("1x2", no_paths.replace("passive", "source"), "409 model_in_use"),
        ("1x2", splitter(both_ways), "400 flawed_model"),
        ("1x4", no_paths, "404 not_found"),
      ] {
        expect refusal(admin.put("/models/{id}{query}", model)) == expected
      }

      expect log_in("tara").put("/models/1x2{query}", no_paths).status() == 403
    }

    expect her_loss(admin) == "608"
  })
}

test "a two-way path stays two-way while one unit has a strand in both ports" with scenarios {
  with_server(() => {
    admin = example()
    _ = install_unit(admin, "pig-1", "pigtail")
    expect add_strand(admin, "loop", "pig-1 tail splice", "pig-1 plug sc-apc").status() == 201
    one_way = pigtail(`{"from":"tail","to":"plug","loss_cdb":25}`)
    expect refusal(admin.put("/models/pigtail", one_way)) == "409 path_in_use"
    turned = pigtail(`{"from":"plug","to":"tail","loss_cdb":25,"two_way":true}`)
    expect admin.put("/models/pigtail", turned).status() == 200

    _ = install_unit(admin, "pig-2", "pigtail")
    expect put_strand(admin, "loop", "pig-1 tail splice", "pig-2 plug sc-apc").status() == 200
    expect admin.put("/models/pigtail", one_way).status() == 200
  })
}

test "a path that's removed and plugged at once is removed only if it was free" with scenarios {
  with_server(() => {
    admin = example()
    _ = install_unit(admin, "ont-2", "ont")
    _ = helpers.add_household(admin, "1043", "ont-2")
    (edit_status, seen) = simulate(
      only: [],
      () => tasks.all(
        () => admin.put("/models/1x2", splitter(to_out1)).status(),
        () => {
          _ = add_strand(admin, "drop-2", "pole-7 out2 sc-apc", "ont-2 pon sc-apc")
          admin.get("/households/1043/trace").text_at("status")
        },
      ),
    )

    expect (edit_status, seen) == (200, "dead_end") or (edit_status, seen) == (409, "lit")
    expect admin.get("/households/1043/trace").text_at("status") == seen
  })
}
