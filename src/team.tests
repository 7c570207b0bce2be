import json
import keys
import random
import tasks
import server/scenarios
import ./scenes { add_account, new_study, with_server }

with scenarios, Keys, keys.KeyChecks = scenes.test_keys()

test "a member can do what their role allows, until they're removed" {
  with_server(() => {
    study = new_study()
    ana = study.hire("ana", :analyst)
    seat = "{study.path}/team/{ana.id}"
    expect ana.client.get("{study.path}/team").text_at("items.1.role") == "analyst"
    expect ana.client.put(seat, `{"role":"researcher"}`).status() == 403
    expect ana.client.patch("{study.path}/limits", "\{}").status() == 403

    expect study.set_role(ana.id, :researcher).status() == 200
    expect ana.client.patch("{study.path}/limits", "\{}").status() == 200

    expect study.researcher.client.delete(seat).status() == 204
    expect ana.client.get(study.path).status() == 404
  })
}

test "a researcher is shown whom they've let in, and so is the team" {
  with_server(() => {
    (study, ana) = (new_study(name: "Rita"), add_account("Ana"))
    seat = `{"account_id":2,"name":"Ana","role":"analyst"}`
    expect study.set_role(ana.id, :analyst).body == seat

    listed = ana.client.get("{study.path}/team")
    expect listed.json_at("items.0") == `{"account_id":1,"name":"Rita","role":"researcher"}`
    expect listed.json_at("items.1") == seat and listed.int_at("items.size") == 2
  })
}

test "an account that doesn't exist can't join a team, and only a researcher is told why" {
  with_server(() => {
    study = new_study()
    (ana, sam) = (study.hire("Ana", :analyst), add_account("Sam"))
    before = study.get("/team").body
    unknown = study.set_role(99, :analyst)
    expect unknown.status() == 404 and unknown.text_at("code") == "unknown_account"

    body = `{"role":"analyst"}`
    no_study = sam.client.put("/studies/99/team/{sam.id}", body)
    for id in [99, sam.id] {
      expect ana.client.put("{study.path}/team/{id}", body).status() == 403
      outside = sam.client.put("{study.path}/team/{id}", body)
      expect outside.status() == 404 and outside.body == no_study.body
    }

    expect study.get("/team").body == before
  })
}

test "an account that isn't on the team can't be removed from it" {
  with_server(() => {
    (study, sam) = (new_study(), add_account("Sam"))
    expect study.researcher.client.delete("{study.path}/team/{sam.id}").status() == 404
  })
}

// Two of these are the same, as two people's names can be.
const names: List<Text> = ["Ana", "Ana", "Ivy", "Zoë", `O'Neil "Bo"`, "NULL", "7"]

fn seat_json(id: Int, name: Str, role: Role) -> Text {
  json.object().put("account_id", id).put("name", name).put("role", role).finish()
}

test "whichever ids are typed, each reply and each team's list say who has access" (seed: u64) {
  with_server(() => {
    var rng = random.new(seed), name_of = Map<Int, Text>()
    studies = ["rita", "ray"].map(name => new_study(name: name))
    for name in names { name_of[add_account(name).id] = name }

    // For each study, the seats of everyone but its founder.
    var teams = List.filled(studies.size, Map<Int, Text>())
    for _ in 0..20 {
      (at, role) = (rng.below(studies.size), Role.all[rng.below(Role.all.size)])
      id = if rng.chance(0.8) { rng.between(3, 11) } else { [-1, 0, Int.max_value()][rng.below(3)] }
      reply = studies[at].set_role(id, role)
      if name_of.get(id) is some(name) {
        expect reply.body == seat_json(id, name, role)
        teams[at][id] = reply.body
      } else {
        expect reply.status() == 404 and reply.text_at("code") == "unknown_account"
      }

      for each_at, study in studies {
        listed = study.get("/team")
        expect List.filled_by(listed.int_at("items.size") - 1, i => listed.json_at("items.{i + 1}"))
          == teams[each_at].entry_list().sorted_by(entry => entry.key).map(entry => entry.value)
      }
    }
  })
}

test "a retry is shown the name too, and so is a researcher who steps down" {
  with_server(() => {
    study = new_study()
    ray = study.hire("ray", :researcher)
    rita = study.researcher.client.with_header("idempotency-key", "k")
    for _ in 0..2 {
      expect rita.put("{study.path}/team/{ray.id}", `{"role":"researcher"}`).body
        == seat_json(ray.id, "ray", :researcher)
    }

    expect study.set_role(1, :analyst).body == seat_json(1, "rita", :analyst)
    expect study.set_role(1, :researcher).status() == 403
  })
}

test "a study keeps a researcher, even if its last two leave at once" {
  with_server(() => {
    study = new_study()
    expect study.set_role(study.researcher.id, :analyst).status() == 409

    both = [copy study.researcher, study.hire("ray", :researcher)]
    statuses = tasks.map_index(2, i => {
      both[i].client.delete("{study.path}/team/{both[i].id}").status()
    })

    expect statuses.sorted() == [204, 409]
  })
}
