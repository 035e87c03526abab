// leavers.tests has what follows when an account is deleted.
import server/scenarios { day, wait }
import ./scenes { entry_path, one_donor, open_with, sign_up, with_server }

test "a session that has logged out can't read its member's entry" with scenarios {
  with_server(() => {
    (_, ann) = (open_with(one_donor()), scenes.log_in("ann"))
    expect ann.post("/logout", "").status() == 204
    expect ann.get(entry_path).status() == 401
    expect scenes.log_in("ann").get(entry_path).text_at("ship_to") == "ann Farm"
  })
}

test "an old session needs the password to delete the account" with scenarios {
  with_server(() => {
    ann = sign_up("ann")
    wait(day)
    expect ann.delete("/me").status() == 403
    expect ann.call("DELETE", "/me", `{"password":"ann password"}`).status() == 204
  })
}
