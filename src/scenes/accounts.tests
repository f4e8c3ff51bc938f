// Accounts and their tokens.
import server/scenarios { anonymous }
import ../main { admin, hire, with_server, with_token }

with main

test "only admins hand out tokens, and a new token ends the last one" {
  with_server(() => {
    (ann, eve) = (hire("ann", "therapist"), hire("eve", "engineer"))
    expect anonymous().post("/accounts/2/token", "").status() == 401
    expect ann.post("/accounts/2/token", "").status() == 403
    expect eve.post("/accounts", `{"name":"eve","role":"admin"}`).status() == 403
    expect admin().post("/accounts/2/token", "").status() == 201
    expect ann.post("/accounts/2/token", "").status() == 401
  })
}

test "ADMIN_TOKEN works beside account 1's latest token" {
  with_server(() => {
    first = with_token("first", admin().post("/accounts/1/token", "").text_at("token"))
    second = with_token("second", admin().post("/accounts/1/token", "").text_at("token"))
    for (caller, status) in [(admin(), 201), (first, 401), (second, 201)] {
      expect caller.post("/accounts", `{"name":"ann","role":"therapist"}`).status() == status
    }
  })
}
