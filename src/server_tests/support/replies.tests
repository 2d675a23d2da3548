// Short ways to say what's in a reply.
import server/scenarios { Reply }

// The status, and the error's code if there is one, as in "201" or "403 streamer_only".
pub fn answer_of(reply: Reply) -> Text {
  if reply.status() < 400 {
    "{reply.status()}"
  } else {
    "{reply.status()} {reply.text_at("error")}"
  }
}

pub const unsafe_reply =
  `{"error":"unsafe","message":"This no longer passes the check. Release it again."}`

pub fn edition_at(reply: Reply, path: Str) -> Text {
  kind = if reply.json_at("{path}.of").starts_with(`{"layout"`) { "layout" } else { "transition" }
  "{reply.text_at("{path}.of.{kind}")} {reply.text_at("{path}.edition")}"
}

// The findings of a 422, each with its frame and faults, as in "work wide 0: bank exposed".
pub fn findings_in(refused: Reply) -> List<Text> {
  expect refused.status() == 422 and refused.text_at("error") == "unsafe"
  List.filled_by(refused.int_at("findings.size"), i => {
    faults = List.filled_by(refused.int_at("findings.{i}.faults.size"), j => {
      fault = "findings.{i}.faults.{j}"
      "{refused.text_at("{fault}.region")} {refused.text_at("{fault}.kind")}"
    })

    frame = refused.int_at("findings.{i}.frame")
    "{edition_at(refused, "findings.{i}")} {frame}: {faults.join(", ")}"
  })
}

// The lists of a reply from `draft/changes` that aren't empty, as in `scenes.changed ["show"]`,
// and then what's affected, as in `work wide ["cap"]`.
pub fn changes_in(reply: Reply) -> List<Text> {
  var lines = List<Text>()
  for kind in ["sources", "scenes", "layouts", "transitions"] {
    for list in ["added", "changed", "removed"] {
      names = reply.json_at("{kind}.{list}")
      if names != "[]" { lines.push("{kind}.{list} {names}") }
    }
  }

  for i in 0..reply.int_at("affected.size") {
    lines.push("{edition_at(reply, "affected.{i}")} {reply.json_at("affected.{i}.lost_captions")}")
  }

  lines
}

// The `frames` of each reply, or the status that it was refused with.
pub fn frames_in(replies: [Reply]) -> List<Text> {
  replies.map(reply => if reply.status() == 200 {
    reply.json_at("frames")
  } else {
    "{reply.status()}"
  })
}
