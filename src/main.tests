// These tests run the real server on a simulated network, disk and clock.
import server/scenarios { TestClient, anonymous, as_user, kill, start }

fn with_server(scenario: fn()) { scenarios.run(main, scenario) }

fn sign_up(name: Str) -> TestClient {
  as_user(name).with_login(anonymous().post("/join", "name={name}&password={name}+password", :form))
}

test "a unit needs an account, a name and a real time zone" with scenarios {
  with_server(() => {
    mia = sign_up("mia")
    expect anonymous().post("/units", `{"name":"ICU","time_zone":"UTC"}`).status() == 401
    expect mia.post("/units", `{"name":" ","time_zone":"UTC"}`).status() == 400
    expect mia.post("/units", `{"name":"ICU","time_zone":"Mars"}`).status() == 400
    expect mia.post("/units", `{"name":"ICU","time_zone":"Asia/Tokyo"}`).text_at("name") == "ICU"
  })
}

test "an account creates at most 50 units, even across a crash" with scenarios {
  with_server(() => {
    mia = sign_up("mia")
    for _ in 0..50 {
      expect mia.post("/units", `{"name":"ICU","time_zone":"UTC"}`).status() == 201
    }

    kill()
    start([])
    expect mia.post("/units", `{"name":"ICU","time_zone":"UTC"}`).status() == 409
  })
}
