// Signing up, and logging in and out.
import server/scenarios { anonymous, as_user, start }
import ../main
import ./helpers { post_login, sign_up, with_server }

with scenarios

const join_code = "sixteen-letters!"

test "while a join code is set, only those who send it get an account" {
  with_server(() => {
    ann = sign_up("ann")
    since = scenarios.checkpoint()
    start(["JOIN_CODE={join_code}"])
    expect ann.get("/tables").status() == 200
    expect post_login(anonymous(), "/login", "ann").status() == 200

    wrong: List<Text> = ["", "wrong", "sixteen-letters", "{join_code}!", "SIXTEEN-LETTERS!"]
    for stranger in wrong.map(code => anonymous().with_header("join-code", code)) + [anonymous()] {
      (free, taken) = (post_login(stranger, "/join", "bob"), post_login(stranger, "/join", "ann"))
      expect free.status() == 403 and taken.status() == 403 and not free.contains(join_code)
      expect free.text_at("message") == taken.text_at("message")
    }

    expect post_login(anonymous(), "/login", "bob").status() == 401
    joined = post_login(anonymous().with_header("join-code", join_code), "/join", "bob")
    expect as_user("bob").with_login(joined).get("/tables").status() == 200
    expect not joined.contains(join_code) and since.places_reached(join_code).is_empty()
    expect scenarios.count_files_containing(join_code) == 0

    start(["JOIN_CODE="])
    expect sign_up("cy").get("/tables").status() == 200
  })
}

test "a join code of under 16 bytes stops the server from starting" {
  code = each("~", "short", "fifteen-letters")
  scenarios.run(main.main, autostart: false, settings: ["JOIN_CODE={code}"], () => {
    ended = scenarios.run_command("")
    expect ended.exit_code == 2 and ended.stderr.contains("JOIN_CODE: needs at least 16 bytes")
    expect not ended.stderr.contains(code)
  })
}

test "logging out ends only the token that it's sent with, and the health check needs none" {
  with_server(() => {
    first = sign_up("ann")
    second = as_user("ann").with_login(post_login(anonymous(), "/login", "ann"))
    expect second.post("/logout", "").status() == 204
    expect second.get("/tables").status() == 401 and first.get("/tables").status() == 200
    expect anonymous().get("/healthz").status() == 200
  })
}
