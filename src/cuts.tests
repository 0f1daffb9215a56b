import random
import tasks
import server/scenarios { TestClient, wait, write }
import ./helpers { add_household, example, items, refusal, village, with_server }
import ./trunk { Head }

fn who(client: TestClient, cut: Str) -> List<Text> {
  items(client.post("/cut-check", cut), "households").map(household => household.text_at("id"))
}

test "a cut affects the households behind it, once each" with scenarios {
  with_server(() => {
    admin = village()
    _ = add_household(admin, "annex", "ont-2")
    expect who(admin, `{"strands":["main"]}`) == ["annex", "home-1", "home-2"]
    expect who(admin, `{"strands":["span"]}`) == ["annex", "home-2"]
    expect who(admin, `{"strands":["lead-1","main","lead-1"]}`) == ["annex", "home-1", "home-2"]
    expect admin.post("/cut-check", `{"strands":["lead-1"]}`).body
      == `{"households":[{"id":"home-1","name":"home-1","contact":"","unit":"ont-1"}]}`
  })
}

test "a unit that fails takes all of its strands with it" with scenarios {
  with_server(() => {
    admin = village()
    expect who(admin, `{"units":["head-1"]}`) == ["home-1", "home-2"]
    expect who(admin, `{"units":["wall-2"]}`) == ["home-2"]
    expect who(admin, `{"units":["ont-1"],"strands":["lead-2"]}`) == ["home-1", "home-2"]
  })
}

test "a household that's dark already isn't affected" with scenarios {
  with_server(() => {
    admin = village()
    _ = admin.delete("/strands/main")
    expect who(admin, `{"strands":["lead-1"],"units":["ont-3"]}`) == []
  })
}

test "a mistyped cut is refused, and isn't called harmless" with scenarios {
  with_server(() => {
    admin = village()
    expect refusal(admin.post("/cut-check", `{"strands":["mian"]}`)) == "422 unknown_strand"
    expect refusal(admin.post("/cut-check", `{"units":["head-2"]}`)) == "422 unknown_unit"
    expect refusal(admin.post("/cut-check", `{}`)) == "400 empty_cut"
    expect admin.post("/cut-check", `{"units":["ont-3"],"strand":["main"]}`).status() == 400
  })
}

test "a cut's body may have 64 KiB" with scenarios {
  with_server(() => {
    admin = example()
    cut = `{"strands":["feeder"]}`
    expect who(admin, cut.pad_end(65_536)) == ["1042"]
    expect refusal(admin.post("/cut-check", cut.pad_end(65_537))) == "413 too_large"
  })
}

test "a long list is of the moment it was asked for, however slowly it's read" with scenarios {
  with_server(() => {
    admin = village()
    letters = ["घ", "😀", "\"", "\u{1}"]
    homes = List.filled_by(200, n => {
      letter = letters[n % letters.size]
      home = json.object().put("id", n.zero_pad(3)).put("name", letter.repeat(200))
      home.put("contact", letter.repeat(1000)).put("unit", "ont-1").finish()
    })

    for home in homes { expect admin.post("/households", home).status() == 201 }
    cut = `{"strands":["lead-1"]}`
    expected = `{"households":[` + "{homes.join(",")},{admin.get("/households/home-1").body}]}"
    expect admin.post("/cut-check", cut).body == expected

    headers = admin.headers.map(((name, value)) => "{name}: {value}\r\n").join("")
    head = "POST /cut-check HTTP/1.1\r\nhost: localhost\r\n{headers}content-length: {cut.size}"
    expect write("slow", "{head}\r\n\r\n{cut}", 0s).all(reply => reply.end is :gave_up)
    wait(1s)
    expect admin.delete("/households/199").status() == 204
    expect admin.put("/households/home-1", `{"name":"Rai","unit":"ont-2"}`).status() == 200
    expect add_household(admin, "newcomer", "ont-1").status() == 201
    expect write("slow", "", 10s).map(reply => copy reply.body) == [expected]
  })
}

// A test counts CPU time in steps, so this doesn't depend on the machine. One pass over the trunk
// takes under 10 ms of them, and a trace from each closure takes over 200 ms.
fn affected_in_time(state: State, cut: Cut) -> List<Label> {
  tasks.isolated(limits: tasks.Limits { cpu: :total(50ms) }, () => affected(state, cut))
}

test "a cut of every closure along a trunk is answered in time" {
  expect affected_in_time(trunk.build(:source), Cut { units: trunk.ids("closure") })
    == trunk.ids("home").sorted()
}

type Order = outward | inward | shuffled

test "whatever a cut names, in any order, lit or dark, it costs about one pass over the trunk" {
  head = each(Head.all)
  kind = each("closure", "ont", "drop", "fiber-0", "fiber-1")
  state = trunk.build(head)
  names_units = kind is "closure" | "ont"
  var ids = trunk.ids(kind).filter(id => names_units or state.strands.has(id))
  match each(Order.all) {
    :outward => {}
    :inward => ids.reverse()
    :shuffled => {
      var rng = random.new(1)
      rng.shuffle(edit ids)
    }
  }

  cut = if names_units { Cut { units: ids } } else { Cut { strands: ids } }
  carries_light = head is :source and kind != "fiber-1"
  expect affected_in_time(state, cut) == if carries_light { trunk.ids("home").sorted() } else { [] }
}
