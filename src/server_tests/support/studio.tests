// The studio that the tests start from.
import server/scenarios { Reply, TestClient }
import ./bodies {
  area, cap_layer, cap_with, desk, desk_layer, desktop_with, layer, layout, mail_mark, mark, scene,
  strip_layout, transition, whole,
}
import ./people { Person, broadcaster, sign_up }
import ./replies { frames_in, unsafe_reply }

// Parts of a draft, each with its path under `draft/` and its body.
pub type Parts = List<(Text, Text)>

// A captioned desk, a card, and a slide between them. All of it is safe.
const studio_parts: Parts = [
  ("sources/desktop", desktop_with([mail_mark])),
  ("sources/cap", cap_with([mark("line", area(0, 0, 1200, 100))])),
  ("scenes/desk", desk()),
  ("scenes/show", scene([desk_layer, cap_layer])),
  ("scenes/card", scene([layer("fill", "cover", "#000000", whole)])),
  ("layouts/work", strip_layout("show", 656)),
  ("layouts/brb", layout("card")),
  ("transitions/out", transition("work", "brb", steps: 10)),
]

// Adds a second layout that shares the scene "desk", at half its size.
pub const with_chat: Parts = [
  ("scenes/chat", scene([layer("desk", "scene", "desk", area(0, 0, 960, 540)), cap_layer])),
  ("layouts/chat", layout("chat")),
  ("transitions/shrink", transition("work", "chat")),
]

// Makes the vertical edition of "out" a pan across the desk, from one strip of it to another.
pub const with_pan: Parts = [("layouts/brb", strip_layout("card", 0))]

// What `changes_in` gives once the scene "show" has lost its captions.
pub const dropped_captions: List<Text> = [
  `scenes.changed ["show"]`,
  `work wide ["cap"]`,
  "out wide []",
]

// Saves `studio_parts`, which takes 8 revisions, and then `more`, which takes one for each.
pub fn draft_parts(by: Person, more: Parts = []) {
  for (path, body) in studio_parts + more { expect by.draft(path, body).status() == 200 }
}

// Returns Ann, who has drafted those parts, and her helper Bob.
pub fn draft_studio(more: Parts = []) -> (Person, Person) {
  ann = sign_up("ann")
  draft_parts(ann, more)
  (ann, ann.add_helper("bob"))
}

// `first` is the id of Ann's first release, and `sent` is what her client got of its `editions`.
pub data Studio { ann: Person, bob: Person, client: TestClient, first: Text, sent: List<Reply> }

// Ann releases that draft.
pub fn open_studio(more: Parts = []) -> Studio {
  (ann, bob) = draft_studio(more)
  first = ann.release(studio_parts.size + more.size).text_at("release")
  client = broadcaster(ann.new_key())
  sent = fetch_editions(client)
  expect sent.all(reply => reply.status() == 200 and reply.json_at("frames").starts_with("[["))
  Studio { ann, bob, client, first, sent }
}

// How many releases ago.
pub type Age = Int where 0 <= it <= 9

// The editions of `studio_parts`, in the order of findings.
pub const editions: List<(Text, Text, Text)> = [
  ("layout", "work", "wide"),
  ("layout", "work", "vertical"),
  ("layout", "brb", "wide"),
  ("layout", "brb", "vertical"),
  ("transition", "out", "wide"),
  ("transition", "out", "vertical"),
]

pub fn fetch_editions(client: TestClient) -> List<Reply> {
  editions.map(((kind, name, edition)) => client.get("/broadcast/{kind}s/{name}/{edition}"))
}

pub fn fetch_frames(client: TestClient) -> List<Text> { frames_in(fetch_editions(client)) }

pub fn Studio.bob_marks(self, name: Str, at: Str) {
  expect @bob.draft("sources/desktop", desktop_with([mail_mark, mark(name, at)])).status() == 200
}

// Just these editions, such as "work wide", are listed and refused. The rest are as they were.
// `live_id` is for when the same draft has been released again.
pub fn Studio.expect_withheld(self, wanted: [Text], live_id: Text? = none) {
  release = live_id else @first
  var listed = List<Text>()
  for i, reply in fetch_editions(@client) {
    (kind, name, edition) = editions[i]
    if wanted.has("{name} {edition}") {
      expect reply.status() == 409 and reply.body == unsafe_reply
      listed.push("\{\"of\":\{\"{kind}\":\"{name}\"},\"edition\":\"{edition}\"}")
    } else {
      expect reply.body == @sent[i].body.replace(@first, release)
    }
  }

  summary = @client.get("/broadcast")
  expect listed.size == wanted.size and summary.json_at("withheld") == "[{listed.join(",")}]"
  expect summary.text_at("release") == release and @bob.get("release").body == summary.body
}
