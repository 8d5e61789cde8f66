import json
import server/scenarios { anonymous, as_user, kill, start }
import ../helpers { new_ward, refusal, sign_up, with_server }

const icu = `{"name":"ICU","time_zone":"UTC","manager_name":"Mia"}`

test "a unit needs an account, a name and a real time zone" with scenarios {
  with_server(() => {
    mia = sign_up("mia")
    expect anonymous().post("/units", icu).status() == 401
    expect mia.post("/units", icu.replace("ICU", " ")).status() == 400
    expect mia.post("/units", icu.replace("UTC", "Mars")).status() == 400
    expect mia.post("/units", icu.replace("UTC", "Asia/Tokyo")).text_at("name") == "ICU"
  })
}

test "an account creates at most 50 units, even across a crash" with scenarios {
  with_server(() => {
    mia = sign_up("mia")
    for _ in 0..50 { expect mia.post("/units", icu).status() == 201 }
    kill()
    start([])
    expect mia.post("/units", icu).status() == 409
  })
}

test "once the operator names who creates units, others keep theirs and get no more"
    with scenarios {
  with_server(() => {
    (mia, eve) = (sign_up("mia"), sign_up("eve"))
    unit = eve.post("/units", icu).text_at("id")

    start(["UNIT_CREATORS=evelyn, MIA"])
    expect mia.post("/units", icu).status() == 201
    expect refusal(eve.post("/units", icu)) == "403 not_allowed"
    expect eve.get("/units").int_at("units.size") == 1
    expect eve.post("/units/{unit}/staff", `{"name":"Ann"}`).status() == 201
  })
}

// Each account's name, and another way that the operator might write it.
const spellings: [(Str, Str)] = [
  ("mia", "MIA"),
  ("Eve", " eve "),
  ("evelyn", "Evelyn"),
  ("Zoë Lee", "ZOË LEE"),
  ("kim@example.com", "Kim@Example.com"),
]

test "whoever is listed, just those accounts create units" (
  is_listed: [Bool; 5],
  has_last_comma: Bool,
) with scenarios {
  var listed = List<Text>()
  for at, (_, spelling) in spellings {
    if is_listed[at] { listed.push(spelling) }
  }

  with_server(() => {
    start(["UNIT_CREATORS= {listed.join(",")}{if has_last_comma { "," } else { "" }}"])
    for at, (name, _) in spellings {
      login = json.object().put("name", name).put("password", "a long password").finish()
      client = as_user("user{at}").with_login(anonymous().post("/join", login))
      reply = client.post("/units", icu)
      expect reply.status() == if is_listed[at] { 201 } else { 403 }
      expect client.get("/units").int_at("units.size") == Int(is_listed[at])
    }
  })
}

test "a listed name that has a comma is read as two names" with scenarios {
  with_server(() => {
    start(["UNIT_CREATORS=lee,kim"])
    expect refusal(sign_up("lee,kim").post("/units", icu)) == "403 not_allowed"
    expect sign_up(each("lee", "kim")).post("/units", icu).status() == 201
  })
}

// test/no_creators.stet tries an empty value.
test "a list of creators that names nobody lets nobody create a unit" with scenarios {
  with_server(() => {
    start(["UNIT_CREATORS={each(" ", ",")}"])
    expect refusal(sign_up("mia").post("/units", icu)) == "403 not_allowed"
  })
}

test "a unit is seen only by its staff" with scenarios {
  with_server(() => {
    var ward = new_ward()
    (ann, stranger) = (ward.hire_user("ann"), new_ward("zed").client)
    expect ann.get(ward.path).text_at("you") == ward.id("ann")
    expect ann.get("/units").text_at("units.0.name") == "ICU of mia"
    expect stranger.get(ward.path).status() == 404
    expect stranger.get("/units").int_at("units.size") == 1
  })
}

test "only a manager sets minimums, one for each skill" with scenarios {
  with_server(() => {
    var ward = new_ward()
    vent = `{"minimums":[{"skill":"vent","count":2}]}`
    twice = `{"minimums":[{"skill":"vent","count":2},{"skill":"vent","count":1}]}`
    expect ward.hire_user("cat", "charge").patch(ward.path, vent).status() == 403
    expect ward.client.patch(ward.path, each(twice, vent.replace("2", "0"))).status() == 400
    expect ward.client.patch(ward.path, vent).status() == 200
    expect ward.client.patch(ward.path, `{"name":"SICU"}`).int_at("minimums.0.count") == 2
  })
}

test "changing one turn rule keeps the others" with scenarios {
  with_server(() => {
    ward = new_ward()
    expect ward.client.patch(ward.path, `{"turn_rules":{"recent_days":0}}`).status() == 400
    _ = ward.client.patch(ward.path, `{"turn_rules":{"order":"fewest_recent"}}`)
    _ = ward.client.patch(ward.path, `{"turn_rules":{"recent_days":30}}`)
    expect ward.client.get(ward.path).json_at("turn_rules")
      == `{"order":"fewest_recent","recent_days":30,"shared_rotation":false}`
  })
}
