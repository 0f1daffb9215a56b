import server/scenarios { Reply }
import ./helpers { example, items, with_server }

fn ids(page: Reply) -> List<Text> { items(page).map(item => item.text_at("id")) }

test "a list comes in order of id, a page at a time" with scenarios {
  with_server(() => {
    admin = example()
    for (list, on_first, on_second) in [
      ("models", "1x2 olt", "ont pigtail"),
      ("units", "olt-1 ont-1", "pole-7"),
    ] {
      first = admin.get("/{list}?limit=2")
      expect ids(first).join(" ") == on_first
      second = admin.get("/{list}?limit=2&from={first.text_at("next")}")
      expect ids(second).join(" ") == on_second and second.json_at("next") == "null"
    }
  })
}

test "a page has 1 to 200 items" with scenarios {
  with_server(() => {
    reply = example().get("/{each("models", "units")}?limit={each(0, 201)}")
    expect reply.status() == 400 and reply.text_at("field") == "limit"
  })
}
