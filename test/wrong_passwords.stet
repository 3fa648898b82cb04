// Guesses a password on the built server, where the waits between tries are real.
import exec
import json
import tasks
import web
import ./built_server { password, sign_up, start }

fn expect_leaving_to_get(status: Int, player: web.Client, guess: Str) {
  body = json.object().put("password", guess).finish()

  // With `:once`, the client doesn't try again after a 429.
  request = web.Request { method: "DELETE", body: :bytes("application/json", body), effect: :once }
  :response(response) = player.send("/me", request) else panic("leaving got no answer")
  if response.status != status { panic("leaving got {response.status}, and not {status}") }
}

fn main() {
  server = start()
  ann = sign_up("ann")
  for i in 0..10 { expect_leaving_to_get(403, ann, "wrong password {i}") }
  expect_leaving_to_get(429, ann, password)
  _ = ann.get("/cards")  // This fails unless her token still works.

  _ = tasks.sleep(31s)
  expect_leaving_to_get(204, ann, password)
  _ = exec.stop(server, :term, 10s)
}
