const a_to_bc = Tile { origins: ["a"], destinations: ["b", "c"] }

// Also checks that the client made exactly one call, whatever came of it.
fn ask_with(reply: web.SendResult) -> Outcome {
  var http = web.FakeHttp { replies: [reply] }
  provider = Provider { api: web.Client { site: web.site("https://times.example") } }
  outcome = with Http = edit http { provider.ask(a_to_bc) }
  expect http.sent.size == 1
  outcome
}

test "a reply has a row for each origin, and null where there's no time" {
  expect ask_with(web.reply(200, `{"seconds":[[5,null]]}`)) is :answered(answer)
    and answer.seconds == [[5, none]]
}

test "a reply that can't be trusted is a failure" {
  body = each(
    "<html>",
    `{}`,
    `{"seconds":[[5]]}`,
    `{"seconds":[[5],[6]]}`,
    `{"seconds":[[5,-1]]}`,
    `{"seconds":[[5,6`,
  )
  expect ask_with(web.reply(200, body)) is :failed(_)
}

test "timeouts and the provider's own errors are worth another call" {
  expect ask_with(:timed_out) is :failed(_)
  expect ask_with(web.reply(each(408, 500, 502, 503, 504))) is :failed(_)
}

test "a request that the provider refuses isn't" {
  expect ask_with(web.reply(each(301, 400, 401, 403, 404))) is :refused(_)
}

test "a busy provider gets a pause" {
  expect ask_with(web.reply(429)) is :busy(_, pause) and pause == 1s
}

const too_long = (16 << 20) + 1

test "an error's status and headers decide what happens, whatever its body" {
  status = each(u16(400), 408, 429, 500, 503)
  wait = each(1, 60, 3600)
  body = each("", "<html>", `{"seconds":[[5,6]]}`, " ".repeat(too_long))
  outcome = ask_with(web.reply(status, body, [("retry-after", "{wait}")]))
  match status {
    400 => expect outcome is :refused(_)
    429 | 503 => expect outcome is :busy(_, pause) and pause == 1s * wait
    else => expect outcome is :failed(_)
  }
}

test "an answer that's too long is a refusal, even if its start would do" {
  expect ask_with(web.reply(200, `{"seconds":[[5,6]]}` + " ".repeat(too_long))) is :refused(_)
}
