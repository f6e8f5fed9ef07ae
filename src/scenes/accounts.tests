// Signing in and leaving.
import server/scenarios { day, wait }
import ./helpers { log_in, sign_up, with_server }

with scenarios

test "an old session needs the password to delete the account" {
  with_server(() => {
    ann = sign_up("ann")
    wait(day)
    expect ann.delete("/me").status() == 403
    expect ann.call("DELETE", "/me", `{"password":"ann password"}`).status() == 204
  })
}

test "logging out ends just that session" {
  with_server(() => {
    (first, second) = (sign_up("ann"), log_in("ann"))
    expect first.post("/logout", "").status() == 204
    expect first.get("/uploads").status() == 401 and second.get("/uploads").status() == 200
  })
}
