import server/scenarios { anonymous, as_user, start }
import ../helpers { ward_of_four, with_server }

test "logging out ends just that token, even after a restart" with scenarios {
  with_server(() => {
    (_, _, bo) = ward_of_four()
    login = anonymous().post("/login", "name=bo&password=bo+password", :form)
    clients = [bo.client, as_user("bo").with_login(login)]
    expect bo.client.post("/logout", "").status() == 204
    expect clients.map(client => client.get(bo.path).status()) == [401, 200]

    start([])
    expect clients.map(client => client.get(bo.path).status()) == [401, 200]
  })
}
