import keys
import server/scenarios
import ./quota { Limits }
import ./scenes { new_study, roomy, with_server }

with scenarios, Keys, keys.KeyChecks = scenes.test_keys()

test "a tree is rebuilt in outline order, through an excluded recruiter" {
  with_server(() => {
    study = new_study()
    seed = study.seed()
    (fake, sibling) = (study.recruit(seed), study.recruit(seed))
    _ = study.seed()
    grandchild = study.recruit(fake)
    _ = study.exclude(fake)

    expect study.get("/trees/{seed}").json_at("respondents") == json.encode([
      Node { id: seed, recruiter_id: none, generation: 0, is_excluded: false },
      Node { id: fake, recruiter_id: seed, generation: 1, is_excluded: true },
      Node { id: grandchild, recruiter_id: fake, generation: 2, is_excluded: false },
      Node { id: sibling, recruiter_id: seed, generation: 1, is_excluded: false },
    ])
    expect study.get("/trees/{fake}").status() == 404
  })
}

test "each tree shows its size, its share and its room for codes" {
  with_server(() => {
    study = new_study(Limits { ..roomy, max_tree_percent: 5 })
    expect study.get("/trees").int_at("trees.size") == 0

    first = study.seed()
    _ = study.exclude(study.recruit(study.recruit(first)))
    _ = study.issue(first, 2)
    second = study.seed()
    expect json.decode<Forest>(study.get("/trees").body) == Forest {
      sample_size: 3,
      permitted_tree_size: 5,
      codes_left: 96,
      trees: [
        Summary {
          seed_id: first,
          size: 2,
          excluded: 1,
          depth: 2,
          share: 0.6667,
          open_codes: 2,
          room: 1,
        },
        Summary {
          seed_id: second,
          size: 1,
          excluded: 0,
          depth: 0,
          share: 0.3333,
          open_codes: 0,
          room: 4,
        },
      ],
    }
  })
}
