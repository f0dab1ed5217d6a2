// The proofs only cover the calls that `Call` lists, so this checks that list against the server.
import server/scenarios { served_routes }
import ./helpers { invited }
import ./main { play }

// This needs a row for each case of `Call`, and so does `calls_in_proofs`.
table route_of(call: Call) -> Str {
  :me         => "POST /_calls/account/me"
  :rename(_)  => "POST /_calls/account/rename"
  :list       => "POST /_calls/meetings/list"
  :agenda(_)  => "POST /_calls/meetings/agenda"
  :answers(_) => "POST /_calls/answers/mine"
  :pick(_, _) => "POST /_calls/answers/pick"
  :results(_) => "POST /_calls/results/mine"
  :history    => "POST /_calls/history/mine"
}

fn calls_in_proofs() -> List<Call> {
  slot = Slot { meeting_id: "", round: :first, question_id: "", version: 1 }
  name: UserName = "Ann"
  [
    :me,
    :rename(Edit.of(name, name)),
    :list,
    :agenda(""),
    :answers(""),
    :pick(slot, :unsure),
    :results(""),
    :history,
  ]
}

// These sign someone in or out, set a password, serve the page or run the queries above. Don't add
// one that reads a meeting.
const other_routes: [Str] = [
  "POST /_calls/account/change_password",
  "POST /_calls/account/join",
  "POST /_calls/account/sign_in",
  "POST /_calls/reset/send_link",
  "POST /_calls/reset/set_password",
  "POST /_calls/session",
  "POST /_calls/sign_out",
  "POST /_calls/live",
  "GET /*",
  "GET /assets/*",
  "GET /healthz",
]

test "every route that a student can use is in the proofs of secrecy, or isn't about meetings"
    with scenarios {
  play(() => {
    ann = invited("ann").0
    listed =
      calls_in_proofs().map(call => Text(route_of(call))) + other_routes.map(route => Text(route))
    var unlisted = List<Text>(), unserved = copy listed
    for (method, path) in served_routes() {
      route: Text = "{method} {path}"
      if listed.has(route) {
        unserved.retain(other => other != route)
        continue
      }

      // An export that takes `Staff` refuses a student before it reads any arguments.
      reply = ann.call(method, path, "\{}")
      if reply.status() != 403 or not reply.contains("You don't have permission") {
        unlisted.push(route)
      }
    }

    expect unlisted == []
    expect unserved == []
  })
}
