import server/scenarios
import ../helpers { names, new_ward, refusal, today, with_server }

test "a charge nurse sets the roster, and any nurse reads it" with scenarios {
  with_server(() => {
    var ward = new_ward()
    (cat, ann) = (ward.hire_user("cat", "charge"), ward.hire_user("ann"))
    expect ann.get(ward.shift_path(today)).status() == 404
    expect ann.put(ward.shift_path(today), ward.roster_of(["ann"])).status() == 403
    expect cat.put(ward.shift_path(today), ward.roster_of(["cat", "ann"])).status() == 200
    expect names(ann.get(ward.shift_path(today)), "roster") == ["cat", "ann"]
    expect ann.get(ward.shift_path(each("2027-03-01/night", "2027-03-01/noon", "2027-02-30/day")))
        .status()
      == 404
  })
}

test "a roster names only the unit's own staff, once each" with scenarios {
  with_server(() => {
    var ward = new_ward()
    ward.hire("ann")
    expect ward.client.put(ward.shift_path(today), ward.roster_of(["ann", "ann"])).status() == 400

    stranger = new_ward("zed").roster_of(["zed"])
    expect refusal(ward.client.put(ward.shift_path(today), stranger)) == "400 unknown_nurse"

    ward.dismiss("ann")
    expect refusal(ward.client.put(ward.shift_path(today), ward.roster_of(["ann"])))
      == "400 unknown_nurse"
  })
}

test "a shift shows the skills that it lacks, without counting those who have left" with scenarios {
  with_server(() => {
    var ward = new_ward()
    for name in ["ann", "bo", "off"] { ward.hire(name, ["vent"]) }
    ward.require_skill("vent", 2)
    ward.schedule(today, ["ann", "bo"])
    expect ward.client.get(ward.shift_path(today)).json_at("shortfalls") == "[]"

    ward.dismiss("bo")
    expect ward.client.get(ward.shift_path(today)).json_at("shortfalls")
      == `[{"skill":"vent","needed":2,"present":1}]`
  })
}
