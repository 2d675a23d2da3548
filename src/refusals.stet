// An error that has a field besides `error` and `message`. An error.Error has no room for one.
import json { Json }
import server/http { Response }
import ./audit { Finding }
import ./design { Name }
import ./flatten { Flaw }

// A field that's none is left out of the reply.
pub data Refusal is Json {
  error: Text,
  message: Text,
  now: Name? = none,
  findings: List<Finding>? = none,
  flaw: Flaw? = none,
}

pub fn Refusal.reply(self, status: u16) -> Response { http.json(status, json.encode(self)) }
