// The travel time provider, whose interface README.md describes.
import error
import json { Json }
import settings
import web
import ./tables { Answer, Seconds, Stop, Tile }

// How long all calls are held back if the provider is busy and doesn't say for how long.
const default_pause = 1s

pub type Provider { api: web.Client }
  // The quotas have to count every attempt, so the client makes no others.
  claim @api.retry is none

// How one call ended. Each Text is the reason, for the user.
pub type Outcome =
  | answered(Answer)
  | failed(Text)                 // Another call may succeed.
  | busy(Text, pause: Duration)  // The same, but the provider wants no calls for a while.
  | refused(Text)                // Another call would be refused too.

data Question is Json { origins: List<Stop>, destinations: List<Stop> }
data Reply is Json { seconds: List<List<Seconds?>> }

pub fn from_settings(timeout: Duration) -> Provider {
  url = settings.url("PROVIDER_URL") else fail error.bad_request("PROVIDER_URL isn't set")
  var api = web.Client { site: web.site(url), timeout }
  if settings.has("PROVIDER_TOKEN") { api.auth = web.bearer_from_env("PROVIDER_TOKEN", url) }
  Provider { api }
}

pub fn Provider.ask(self, tile: Tile) -> Outcome {
  claim web.Client.send.calls.size == 1
  claim if result is :answered(answer) { answer.tile == tile }
  claim if result is :answered(answer) {
    any web.Response.parse_json<Reply>(_) returned reply { answer.seconds == reply.seconds }
  }

  // If the provider is busy, the pause is at least as long as it asked for.
  claim every web.verdict(_, _) returned verdict {
    if verdict is :busy(e) { result is :busy(_, pause) and pause >= e.wait() }
  }

  // It asks in the tile's direction, and the client never repeats the call by itself.
  claim before web.Client.send(_, _, request) {
    request.body is :json(text)
      and text == json.encode(Question { origins: tile.origins, destinations: tile.destinations })
      and request.effect is :once
  }

  // The call only reads. But if it said so, the client would send it again whenever a pooled
  // connection broke, and no quota would count that. Without `truncate_body`, it would drop the
  // Retry-After of a reply whose body broke off.
  question = json.encode(Question { origins: tile.origins, destinations: tile.destinations })
  call = web.Request { method: "POST", body: :json(question), effect: :once, truncate_body: true }
  sent = @api.send("/matrix", call)

  match web.verdict(web.Request { ..call, effect: :reads }, sent) {
    :done(response) => read_reply(tile, response)
    :retry(e) | :outcome_unknown(e) => :failed(e.operator_message())
    :busy(e) => :busy(e.operator_message(), if e.wait() > 0s { e.wait() } else { default_pause })
    :give_up(e, _) => :refused(e.operator_message())
  }
}

fn read_reply(tile: Tile, response: web.Response) -> Outcome {
  if response.truncated { return :refused("the reply is too long") }
  reply = response.parse_json<Reply>() catch e { return :failed(e.operator_message()) }
  answer = Answer.of(tile, reply.seconds)
    else return :failed("the reply's rows and columns don't match the request")
  :answered(answer)
}
