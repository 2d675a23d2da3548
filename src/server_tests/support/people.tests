// Members and broadcasting clients, and the requests that they send.
import json
import server/scenarios { Reply, TestClient, anonymous, as_user }
import ./bodies { camera }
import ./replies { edition_at }

pub data Person { client: TestClient, id: Text, studio: Text }

// Ann is the streamer, and Hal is her helper.
pub type Who = ann | hal

pub fn sign_up(name: Str) -> Person {
  joined = anonymous().post("/join", "name={name}&password={name}+password", :form)
  id = joined.text_at("id")
  Person { client: as_user(name).with_login(joined), id, studio: id }
}

pub fn log_in(name: Str) -> TestClient {
  as_user(name)
    .with_login(anonymous().post("/login", "name={name}&password={name}+password", :form))
}

// Signs up a helper for this person's studio. The result's paths and edits are in that studio.
pub fn Person.add_helper(self, name: Str) -> Person {
  helper = sign_up(name)
  expect @client.post(@at("helpers"), json.object().put("name", name).finish()).status() == 201
  Person { ..helper, studio: @studio }
}

// The same person, who sends each request under this `Idempotency-Key`.
pub fn Person.keyed(self, key: Str) -> Person {
  Person { ..self, client: @client.with_header("idempotency-key", key) }
}

pub fn Person.at(self, path: Str) -> Text { "/studios/{@studio}/{path}" }

pub fn Person.get(self, path: Str) -> Reply { @client.get(@at(path)) }

pub fn Person.delete(self, path: Str) -> Reply { @client.delete(@at(path)) }

pub fn Person.draft(self, path: Str, body: Str) -> Reply { @client.put(@at("draft/{path}"), body) }

// The query that lets an edit take marks off the draft as it is now.
pub fn Person.unmark(self) -> Text { "?unmark=true&revision={@get("draft").int_at("revision")}" }

pub fn Person.rename(self, from: Str, to: Str, query: Str = "") -> Reply {
  @client.post(@at("draft/sources/{from}/rename{query}"), json.object().put("to", to).finish())
}

pub fn Person.release(self, revision: Int, more: Str = "") -> Reply {
  @client.post(@at("release"), "\{\"revision\":{revision}{more}}")
}

pub fn Person.restore(self, id: Str, body: Str = "\{}") -> Reply {
  @client.post(@at("releases/{id}/restore"), body)
}

pub fn Person.withdraw(self) -> Reply { @delete("release") }

pub fn Person.new_key(self, label: Str = "desk") -> Reply {
  @client.post(@at("keys"), json.object().put("label", label).finish())
}

pub fn broadcaster(key: Reply) -> TestClient {
  as_user("client").with_header("authorization", "Bearer {key.text_at("key")}")
}

// The ids of the kept releases, with a star after the one that's live.
pub fn Person.history(self) -> List<Text> {
  listed = @get("releases")
  List.filled_by(listed.int_at("releases.size"), i => {
    star = if listed.json_at("releases.{i}.live") == "true" { "*" } else { "" }
    "{listed.text_at("releases.{i}.release")}{star}"
  })
}

// The editions that are listed as withheld, such as "work wide".
pub fn Person.withheld(self) -> List<Text> {
  live = @get("release")
  List.filled_by(live.int_at("withheld.size"), i => edition_at(live, "withheld.{i}"))
}

// Each number has its own source and its own key, so a second call is a retry.
pub fn add_camera(person: Person, number: Int) -> Reply {
  person.keyed("key-{number}").draft("sources/camera-{number}", camera)
}
