import json { Writer }
import tasks
import server/scenarios
import ./catalog { one_by_two, one_by_two_ports, one_way, passive, pigtail, put_model, two_way }
import ./helpers {
  add_strand, example, her_loss, hire, install_unit, log_in, put_strand, refusal, with_server,
}

// The example's `1x2`, with these paths.
fn with_paths(paths: [Writer]) -> Writer { passive(one_by_two_ports, paths) }

fn without_paths(role: Str = "passive") -> Writer { catalog.model(role, one_by_two_ports) }

test "an edit that leaves out the paths is refused, and saves nothing" with scenarios {
  with_server(() => {
    admin = example()
    before = admin.get("/models/1x2").body
    for query in ["", "?remove_paths=false"] {
      reply = put_model(admin, "1x2", without_paths(), query)
      expect refusal(reply) == "409 path_in_use"
      expect reply.text_at("message")
        == "The path from in to out1 has to stay, since both ports hold a strand on unit pole-7."
          + " To remove it anyway, add ?remove_paths=true."
    }

    for query in ["?remove_paths=maybe", "?remove_paths=", "?remove_paths"] {
      expect put_model(admin, "1x2", without_paths(), query).status() == 400
    }

    expect admin.get("/models/1x2").body == before and her_loss(admin) == "608"
  })
}

test "an edit may change a loss, remove a free path, add one, or make one two-way" with scenarios {
  with_server(() => {
    admin = example()
    for (edited, loss) in [
      (with_paths([one_way("in", "out1", 370)]), "628"),
      (one_by_two(350, 360), "608"),
      (with_paths([two_way("out1", "in", 360)]), "618"),
    ] {
      expect put_model(admin, "1x2", edited).status() == 200
      expect her_loss(admin) == loss
    }
  })
}

test "a path in use is reversed only with remove_paths" with scenarios {
  with_server(() => {
    admin = example()
    reversed = with_paths([one_way("out1", "in", 350)])
    expect refusal(put_model(admin, "1x2", reversed)) == "409 path_in_use"
    expect put_model(admin, "1x2", reversed, "?remove_paths=true").status() == 200
    dark = admin.get("/households/1042/trace")
    expect dark.text_at("status") == "dead_end"
    expect dark.json_at("ends_at") == `{"unit":"pole-7","port":"out1"}`

    expect refusal(put_model(admin, "1x2", one_by_two(350, 360))) == "409 path_in_use"
    expect put_model(admin, "1x2", one_by_two(350, 360), "?remove_paths=true").status() == 200
    expect her_loss(admin) == "608"
  })
}

test "every other refusal comes first, and remove_paths skips none of them" with scenarios {
  with_server(() => {
    admin = example()
    _ = hire(admin, "tara", "technician")

    // Only the later of the two units has a strand in out2.
    _ = install_unit(admin, "pole-8", "1x2")
    expect add_strand(admin, "stub", "pole-8 out2 sc-apc", "pole-8 in splice").status() == 201

    for query in ["", "?remove_paths=true"] {
      for (id, model, expected) in [
        ("1x2", passive(["in splice", "out2 sc-apc"], []), "409 port_in_use"),
        ("1x2", passive(["in splice", "out3 sc-apc", "out1 sc-apc"], []), "409 port_in_use"),
        ("1x2", without_paths("source"), "409 model_in_use"),
        ("1x2", with_paths([two_way("tail", "plug", 25)]), "400 flawed_model"),
        ("1x4", without_paths(), "404 not_found"),
      ] {
        expect refusal(put_model(admin, id, model, query)) == expected
      }

      expect put_model(log_in("tara"), "1x2", without_paths(), query).status() == 403
    }

    expect her_loss(admin) == "608"
  })
}

test "a two-way path stays two-way while one unit has a strand in both ports" with scenarios {
  with_server(() => {
    admin = example()
    _ = install_unit(admin, "pig-1", "pigtail")
    expect add_strand(admin, "loop", "pig-1 tail splice", "pig-1 plug sc-apc").status() == 201
    forward = pigtail(one_way("tail", "plug", 25))
    expect refusal(put_model(admin, "pigtail", forward)) == "409 path_in_use"
    turned = pigtail(two_way("plug", "tail", 25))
    expect put_model(admin, "pigtail", turned).status() == 200

    _ = install_unit(admin, "pig-2", "pigtail")
    expect put_strand(admin, "loop", "pig-1 tail splice", "pig-2 plug sc-apc").status() == 200
    expect put_model(admin, "pigtail", forward).status() == 200
  })
}

test "a path that's removed and plugged at once is removed only if it was free" with scenarios {
  with_server(() => {
    admin = example()
    _ = install_unit(admin, "ont-2", "ont")
    _ = helpers.add_household(admin, "1043", "ont-2")
    (edit_status, seen) = simulate(
      only: [],
      () => tasks.all(
        () => put_model(admin, "1x2", with_paths([one_way("in", "out1", 350)])).status(),
        () => {
          _ = add_strand(admin, "drop-2", "pole-7 out2 sc-apc", "ont-2 pon sc-apc")
          admin.get("/households/1043/trace").text_at("status")
        },
      ),
    )

    expect (edit_status, seen) == (200, "dead_end") or (edit_status, seen) == (409, "lit")
    expect admin.get("/households/1043/trace").text_at("status") == seen
  })
}
