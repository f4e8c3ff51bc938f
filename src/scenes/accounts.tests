// Accounts and their tokens.
import server/scenarios { anonymous }
import ../main { admin, hire, with_server }

with main

test "only admins hand out tokens, and a new token ends the last one" {
  with_server(() => {
    (ann, eve) = (hire("ann", "therapist"), hire("eve", "engineer"))
    expect anonymous().post("/accounts/2/token", "").status() == 401
    expect ann.post("/accounts/2/token", "").status() == 403
    expect eve.post("/accounts", `{"name":"eve","role":"admin"}`).status() == 403
    expect admin().post("/accounts/2/token", "").status() == 201
    expect ann.post("/accounts/2/token", "").status() == 401
  })
}
