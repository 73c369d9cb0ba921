import server/scenarios { anonymous, kill, start, stored_rows }
import ./helpers { log_in, with_server }

test "a shop is saved, and survives a crash" with scenarios {
  with_server(() => {
    shop = `{"name":"Corner Shop","address":"1 High Street"}`
    boss = log_in("boss")
    expect anonymous().post("/shops", shop).status() == 401
    expect boss.post("/shops", `{"name":" ","address":"1 High Street"}`).status() == 400
    expect boss.post("/shops", shop).text_at("name") == "Corner Shop"

    kill()
    start([])
    expect stored_rows("shops").size == 1
  })
}
