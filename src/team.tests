import keys
import tasks
import server/scenarios
import ./scenes { new_study, with_server }

with scenarios, Keys, keys.KeyChecks = scenes.test_keys()

test "a member can do what their role allows, until they're removed" {
  with_server(() => {
    study = new_study()
    ana = study.hire("ana", :analyst)
    seat = "{study.path}/team/{ana.id}"
    expect ana.client.get("{study.path}/team").text_at("items.1.role") == "analyst"
    expect ana.client.put(seat, `{"role":"researcher"}`).status() == 403
    expect ana.client.patch("{study.path}/limits", "\{}").status() == 403

    expect study.set_role(ana.id, :researcher).status() == 200
    expect ana.client.patch("{study.path}/limits", "\{}").status() == 200

    expect study.researcher.client.delete(seat).status() == 204
    expect ana.client.get(study.path).status() == 404
  })
}

test "an account that doesn't exist can't join a team" {
  with_server(() => {
    study = new_study()
    expect study.set_role(99, :analyst).status() == 409
    expect study.get("/team").int_at("items.size") == 1
  })
}

test "a study keeps a researcher, even if its last two leave at once" {
  with_server(() => {
    study = new_study()
    expect study.set_role(study.researcher.id, :analyst).status() == 409

    both = [copy study.researcher, study.hire("ray", :researcher)]
    statuses = tasks.map_index(2, i => {
      both[i].client.delete("{study.path}/team/{both[i].id}").status()
    })

    expect statuses.sorted() == [204, 409]
  })
}
