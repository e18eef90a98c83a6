// Tests of the whole server.
import server/scenarios { anonymous, kill, start }
import ./scenes { admin, enroll, with_server }

test "only an administrator enrolls a host, and its name stays taken after a crash" with scenarios {
  with_server(() => {
    expect anonymous().post("/hosts", `{"name":"web1"}`).status() == 401
    expect admin().post("/hosts", `{"name":"Web 1"}`).status() == 400
    _ = enroll("web1", ["web"])
    kill()
    start([])
    expect admin().post("/hosts", `{"name":"web1"}`).text_at("error") == "name_taken"
  })
}
