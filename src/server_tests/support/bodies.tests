// The JSON of a draft's parts.
import json
import /src/geometry { Rect }

pub fn area(x: Int, y: Int, width: Int, height: Int) -> Text {
  json.encode(Rect { x, y, width, height })
}

pub const whole = area(0, 0, 1920, 1080)

pub const mail = area(1500, 0, 420, 300)

pub const bank = area(1300, 400, 300, 300)

pub fn mark(name: Str, at: Str, more: Str = "") -> Text {
  "\{\"name\":\"{name}\",\"area\":{at}{more}}"
}

pub const mail_mark = mark("mail", mail)

pub const chat_mark = mark("chat", area(0, 0, 300, 300))

pub const camera = `{"width":640,"height":480,"private":[],"readable":[]}`

pub fn desktop_with(private: [Text], width: Int = 1920, height: Int = 1080) -> Text {
  "\{\"width\":{width},\"height\":{height},\"private\":[{private.join(",")}]}"
}

pub const desktop_with_chat = desktop_with([mail_mark, chat_mark])

pub fn cap_with(readable: [Text]) -> Text {
  "\{\"width\":1200,\"height\":100,\"readable\":[{readable.join(",")}]}"
}

// `kind` is source, scene or cover, and `more` is any other members, after a comma.
pub fn layer(name: Str, kind: Str, content: Str, at: Str, more: Str = "") -> Text {
  "\{\"name\":\"{name}\",\"shows\":\{\"{kind}\":\"{content}\"},\"at\":{at}{more}}"
}

pub const desk_layer = layer("desk", "scene", "desk", whole)

pub const cap_layer = layer("cap", "source", "cap", area(360, 950, 1200, 100))

pub fn scene(layers: [Text]) -> Text {
  "\{\"width\":1920,\"height\":1080,\"layers\":[{layers.join(",")}]}"
}

// The desktop, with a cover that may hide its private mail.
pub fn desk(
  lid_at: Str = mail,
  opacity: Int = 100,
  color: Str = "#000000",
  above: [Text] = [],
) -> Text {
  lid = layer("lid", "cover", color, lid_at, ",\"opacity\":{opacity}")
  scene([layer("screen", "source", "desktop", whole), lid] + above)
}

// Covers for the desktop's mail.
pub table Lid | height: Int | opacity: Int | hides_mail: Bool {
  exact       | 300         | 100          | true
  tall        | 400         | 100          | true
  short       | 299         | 100          | false
  tinted      | 300         | 99           | false
}

pub fn layout(scene_name: Str) -> Text {
  view = json.object().put("scene", scene_name)
  json.object().object("wide", view).object("vertical", view).finish()
}

// `desk` is cropped to a strip that starts at `x` for the vertical edition.
pub fn strip_layout(wide: Str, x: Int) -> Text {
  vertical = "\{\"scene\":\"desk\",\"crop\":{area(x, 0, 608, 1080)}}"
  "\{\"wide\":\{\"scene\":\"{wide}\"},\"vertical\":{vertical}}"
}

pub fn transition(from: Str, to: Str, steps: Int = 30) -> Text {
  json.object()
    .put("from", from)
    .put("to", to)
    .put("direction", "left")
    .put("steps", steps)
    .finish()
}

// Few enough names for a source that drawn requests often use the same one.
pub type Alias = desktop | spare | pc
