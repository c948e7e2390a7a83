// Adding accounts, and closing them.
import keys
import tasks
import server/scenarios
import server/test_db
import ./helpers {
  add_account, fake_keys, is_signed_in, sign_in, sue_and_ann, try_password, with_server,
}

with scenarios
with Keys, keys.KeyChecks = fake_keys()

test "the first supervisor comes from the settings, and signs in with their password" {
  with_server(() => {
    expect try_password("sue", "password of sue").status() == 201
    expect try_password("Sue", "password of sue").text_at("token") != ""
    expect try_password("sue", "password of ann").status() == 401
    expect try_password("ann", "password of sue").status() == 401
  })
}

test "only a supervisor manages accounts" {
  with_server(() => {
    (sue, ann) = sue_and_ann()
    expect add_account(ann, "bo").status() == 403 and ann.get("/accounts").status() == 403
    expect ann.delete("/accounts/sue").status() == 403
    expect ann.delete("/accounts/sue/sessions").status() == 403
    expect sue.get("/accounts").json_at("items.0")
      == `{"name":"ann","role":"staff","is_closed":false}`
    expect sue.get("/accounts").int_at("items.size") == 2
  })
}

test "a new account needs a free name and a good password" {
  with_server(() => {
    (sue, ann) = sue_and_ann()
    expect add_account(sue, "ann", "supervisor").text_at("code") == "name_taken"
    expect ann.get("/session").text_at("role") == "staff"
    expect add_account(sue, "Bo B").status() == 400 and add_account(sue, "..").status() == 400
    expect sue.post("/accounts", `{"name":"bo","role":"staff","password":"short"}`).status() == 400
  })
}

test "a supervisor signs someone out, or closes their account for good" {
  with_server(() => {
    (sue, ann) = sue_and_ann()
    expect sue.delete("/accounts/ann/sessions").status() == 204
    expect not is_signed_in(ann) and is_signed_in(sue)

    ann_again = sign_in("ann")
    expect sue.delete("/accounts/ann").status() == 204
    expect not is_signed_in(ann_again) and try_password("ann", "password of ann").status() == 401
    expect add_account(sue, "ann").text_at("code") == "name_taken"
    expect sue.delete("/accounts/bo").status() == 404
    expect sue.delete("/accounts/bo/sessions").status() == 404
  })
}

test "a supervisor is always left, even if two close each other's accounts at once" {
  with_server(() => {
    sue = sign_in("sue")
    expect sue.delete("/accounts/sue").text_at("code") == "last_supervisor"
    expect add_account(sue, "tom", "supervisor").status() == 201
    closings = [(sue, "tom"), (sign_in("tom"), "sue")]
    statuses = tasks.map_index(2, i => closings[i].0.delete("/accounts/{closings[i].1}").status())
    expect statuses.count(status => status == 204) == 1
    expect test_db.rows("select name from account where not is_closed").size == 1
  })
}
