// How the operator adds admins, and which of them may remove which.
import tasks
import server/members
import server/saved_state
import server/scenarios { Reply, TestClient, kill, start }
import ./helpers { add_models, hire, items, log_in, refusal, try_login }
import ./main
import ./state { database }

fn start_with_admin(name: Str) {
  start(["ADMIN_NAME={name}", "ADMIN_PASSWORD={name} password"])
}

fn with_admins(names: [Str], scene: fn()) {
  scenarios.run(main.main, autostart: false, () => {
    for name in names { start_with_admin(name) }
    scene()
  })
}

// A client who is logged in, and their own id.
data Account { client: TestClient, id: Text }

fn account(name: Str) -> Account {
  Account { client: log_in(name), id: try_login(name).text_at("id") }
}

fn Account.remove(self, other: Account) -> Reply { @client.delete("/staff/{other.id}") }

// Each person's name and job, as in "ann admin", in order.
fn Account.staff(self) -> List<Text> {
  items(@client.get("/staff")).map(each => "{each.text_at("name")} {each.text_at("job")}").sorted()
}

test "an admin removes only those who came before, and a used name changes nothing" with scenarios {
  with_admins(["first", "second", "third"], () => {
    (first, second, third) = (account("first"), account("second"), account("third"))
    expect first.staff() == ["first admin", "second admin", "third admin"]
    expect refusal(first.remove(second)) == "403 outranked"
    expect refusal(second.remove(third)) == "403 outranked"
    expect refusal(third.remove(third)) == "403 outranked"
    expect second.remove(first).status() == 204
    expect first.client.get("/households").status() == 401
    expect try_login("first").status() == 401

    start_with_admin("first")
    expect try_login("first").status() == 401
    start_with_admin("second")
    expect refusal(second.remove(third)) == "403 outranked"
    expect third.remove(second).status() == 204
    expect third.staff() == ["third admin"]
  })
}

// This is what the program did at startup when every admin had the same rank.
fn add_admin_the_old_way() {
  with saved_state.Store = database.open() {
    members.add_admin_from_env("ADMIN_NAME", "ADMIN_PASSWORD", database, role: 3)
    database.close()
  }
}

fn either_build() -> u8 {
  if Env.get("BUILD") == "old" {
    add_admin_the_old_way() catch _ { return 1 }
  }

  main.main()
}

test "admins from older data are equals, and a new admin removes each" with scenarios {
  scenarios.run(either_build, autostart: false, settings: ["BUILD=old"], () => {
    for name in ["ann", "bo"] { start_with_admin(name) }
    start(["BUILD=new"])
    (ann, bo) = (account("ann"), account("bo"))
    expect refusal(ann.remove(bo)) == "403 outranked"
    expect refusal(bo.remove(ann)) == "403 outranked"

    start_with_admin("chandra")
    chandra = account("chandra")
    expect refusal(bo.remove(chandra)) == "403 outranked"
    expect chandra.remove(ann).status() == 204 and chandra.remove(bo).status() == 204
  })
}

test "in all else, an older and a newer admin may do the same things" with scenarios {
  with_admins(["first", "second"], () => {
    for (name, colleague) in [("first", "second"), ("second", "first")] {
      expect try_login(name).text_at("job") == "admin"
      admin = log_in(name)
      add_models(admin)
      for id in ["headend", "ont", "splitter", "adapter"] {
        expect admin.delete("/models/{id}").status() == 204
      }

      expect admin.delete("/staff/{hire(log_in(colleague), "asha", "engineer")}").status() == 204
      peer = `{"name":"bo","password":"bo password","job":"admin"}`
      expect refusal(admin.post("/staff", peer)) == "403 outranked"
    }
  })
}

test "a new admin outranks one who comes after more than a page of staff" with scenarios {
  with_admins(["first"], () => {
    admin = log_in("first")
    for n in 0..201 { _ = hire(admin, "clerk-{n}", "technician") }
    for name in ["second", "third"] { start_with_admin(name) }
    expect account("third").remove(account("second")).status() == 204
  })
}

test "when all of the admins remove one another at once, the newest stays" with scenarios {
  with_admins(["first", "second", "third"], () => {
    admins = [account("first"), account("second"), account("third")]
    pairs = [(0, 1), (1, 0), (1, 2), (2, 1)]
    statuses = simulate(only: [], () => tasks.map(pairs, ((by, whom)) => {
      admins[by].remove(admins[whom]).status()
    }))

    expect statuses[0] != 204 and statuses[2] != 204 and statuses[3] == 204
    expect admins[2].staff()
      == if statuses[1] == 204 { ["third admin"] } else { ["first admin", "third admin"] }
  })
}

type Name = ann | bo | chandra | dawa
type Action = restart_with(Name) | remove(by: Name, whom: Name) | crash
type Actions = List<Action> where it.size <= 16

test "the admins agree with a plain list, oldest first" (actions: Actions) with scenarios {
  set_time_limit(120s)
  with_admins(["ann", "bo"], () => {
    var admins: List<Name> = [:ann, :bo]
    var ever_added = Map.of(admins, name => (name, account(name.name)))
    for action in actions {
      match action {
        :restart_with(name) => {
          start_with_admin(name.name)
          if not ever_added.has(name) {
            admins.push(name)
            ever_added[name] = account(name.name)
          }
        }
        :remove(by, whom) => if ever_added.has(by) and ever_added.has(whom) {
          expected = match (admins.find(by), admins.find(whom)) {
            (none, _) => 401
            (_, none) => 404
            (some(own), some(other)) => if other < own { 204 } else { 403 }
          }

          expect ever_added[by].remove(ever_added[whom]).status() == expected
          if expected == 204 { admins.retain(name => name != whom) }
        }
        :crash => {
          kill()
          start([])
        }
      }

      newest = admins.last() else panic("the last admin is gone")
      expect ever_added[newest].staff() == admins.map(name => "{name.name} admin").sorted()
      for name, each in ever_added {
        expect each.client.get("/households").status() == if admins.has(name) { 200 } else { 401 }
      }
    }
  })
}
