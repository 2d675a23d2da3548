// Helpers and accounts.
import server/scenarios { day, wait }
import /src/main { with_server }
import ./support/bodies { camera }
import ./support/people { sign_up }
import ./support/studio { Studio, draft_parts, open_studio }

with scenarios

test "a helper drafts until they're removed" {
  with_server(() => {
    ann = sign_up("ann")
    hal = ann.add_helper("hal")
    expect hal.client.get("/helping").text_at("studios.0.id") == ann.studio
    expect ann.get("helpers").text_at("helpers.0.name") == "hal"
    expect hal.draft("sources/camera", camera).status() == 200

    expect ann.delete("helpers/{hal.id}").status() == 204
    expect hal.draft("sources/camera", camera).status() == 404
    expect hal.get("draft").status() == 404
    expect hal.client.get("/helping").int_at("studios.size") == 0
  })
}

test "a helper can leave, but can't add or remove another" {
  with_server(() => {
    ann = sign_up("ann")
    (hal, ivy) = (ann.add_helper("hal"), ann.add_helper("ivy"))
    _ = sign_up("bo")
    expect hal.client.post(hal.at("helpers"), `{"name":"bo"}`).status() == 403
    expect hal.delete("helpers/{ivy.id}").status() == 403
    expect hal.delete("helpers/{hal.id}").status() == 204

    expect ann.client.post(ann.at("helpers"), `{"name":"ivy"}`).status() == 409
    expect ann.client.post(ann.at("helpers"), `{"name":"ann"}`).status() == 409
    expect ann.client.post(ann.at("helpers"), `{"name":"nobody"}`).status() == 422
  })
}

test "a studio has at most 100 helpers, and one who leaves makes room" {
  with_server(() => {
    ann = sign_up("ann")
    helpers = List.filled_by(100, i => ann.add_helper("helper-{i}"))
    _ = sign_up("bo")
    expect ann.client.post(ann.at("helpers"), `{"name":"bo"}`).text_at("error") == "over_quota"
    expect helpers[0].client.delete(ann.at("helpers/{helpers[0].id}")).status() == 204
    expect ann.client.post(ann.at("helpers"), `{"name":"bo"}`).status() == 201
    expect ann.get("helpers").int_at("helpers.size") == 100
  })
}

test "logging out ends the streamer's session, and not her helper's or her client's" {
  with_server(() => {
    Studio { ann, bob, client, .. } = open_studio()
    expect ann.client.post("/logout", "").status() == 204
    expect ann.get("draft").status() == 401 and bob.get("draft").status() == 200
    expect client.get("/broadcast").status() == 200
  })
}

test "a deleted account's studio is gone for its helpers, and for a newcomer with its name" {
  with_server(() => {
    ann = sign_up("ann")
    hal = ann.add_helper("hal")
    draft_parts(ann)
    expect ann.release(8).status() == 201
    expect ann.client.delete("/me").status() == 204
    wait(1m)
    expect hal.get("draft").status() == 404 and hal.get("release").status() == 404
    expect hal.draft("sources/camera", camera).status() == 404

    newcomer = sign_up("ann")
    expect newcomer.get("draft").int_at("revision") == 0 and newcomer.get("release").status() == 404
  })
}

test "an old session needs the password to delete the account" {
  with_server(() => {
    ann = sign_up("ann").client
    wait(day)
    expect ann.delete("/me").status() == 403
    expect ann.call("DELETE", "/me", `{"password":"ann password"}`).status() == 204
  })
}
