import calls { Seen }
import server/access_test { Customer }
import server/scenarios { Reply, TestClient, anonymous, checkpoint }
import server/two_worlds
import ./account { mailed_code, signed_in }
import ./factory { at, open_factory, short_goods, stop_entry, wet }
import ./lines { Setup }
import ./main { play }
import ./pallets
import ./people { invited }
import ./checks
import ./stops
import ./recall
import ./reset
import ./pallet_record
import ./decisions

// This fails if a user can see or change what's another's, or use what's only for staff. It finds
// each export by itself. The factory's rows are shared by everyone who is signed in.
test "each route keeps users apart" with scenarios {
  set_time_limit(5m)
  access_test.run(play, set_up_users, [
    :shared("/_calls/account/join"),
    :shared("/_calls/reset/*"),
    :shared("/_calls/lines/*"),
    :shared("/_calls/checks/*"),
    :shared("/_calls/pallets/*"),
    :shared("/_calls/pallet_record/*"),
    :shared("/_calls/incidents/*"),
    :shared("/_calls/recall/*"),
    :shared("/_calls/board/*"),
    :shared("/_calls/corrections/*"),
    :shared("/_calls/stock/*"),
    :shared("/_calls/decisions/*"),
    :shared("/_calls/stops/*"),
    :shared("/_calls/stop_list/*"),
  ])
}

// The test above lets a `:shared` route send anything. This one plays a scene twice, changing only
// a secret, and fails if any route then sends an outsider something different.
test "only staff can tell what a member's email address is" with scenarios {
  set_time_limit(5m)
  two_worlds.run(play, worlds => {
    (admin, (bo, _), (cy, _)) = (signed_in("admin"), invited("bo"), invited("cy"))
    _ = worlds.secretly_either(
      owner: admin,
      outsiders: [bo, cy, anonymous()],
      () => admin.post_call(Server.people.invite("Ann", "ann@example.com", :operator)),
      () => admin.post_call(Server.people.invite("Ann", "amy@example.com", :operator)),
    )

    _ = admin.post_call(Server.lines.add(short_goods()))
    _ = bo.post_call(Server.stops.log(1, stop_entry("08:00")))
    for outsider in [copy bo, copy cy, anonymous()] {
      _ = outsider.post_call(Server.stops.restart(1, none))
    }

    // This ends the session that Bo's client has, so Cy is the outsider who stays signed in.
    _ = bo.post_call(Server.account.change_password("a-password", "another-password"))
    expect cy.post_call(Server.account.me()).status() == 200
  })
}

test "a recall list doesn't tell an operator the address of whoever shipped a pallet"
    with scenarios {
  set_time_limit(5m)

  // An outsider would repeat Ann's sign-in, with her password. The test above tries that route.
  two_worlds.run(play, except: ["POST /_calls/account/sign_in"], worlds => {
    (admin, plant) = (signed_in("admin"), open_factory())
    _ = plant.log_pallet("A", "06:00", "07:00")
    _ = worlds.secretly_either(
      owner: admin,
      outsiders: [copy plant.olga, anonymous()],
      () => ship_as_ann(admin, "ann"),
      () => ship_as_ann(admin, "amy"),
    )

    failure = plant.log_check("04:00", wet)
    expect plant.olga.send(Server.recall.list([failure])).map(it => it.shipped_by) == ["Ann"]
  })
}

fn ship_as_ann(admin: TestClient, mailbox: Str) -> Reply {
  since = checkpoint()
  admin.send(Server.people.invite("Ann", "{mailbox}@example.com", :operator))
  anonymous().send(Server.reset.set_password(mailed_code(mailbox, since), "a-password"))
  shown = admin.send(Server.pallet_record.find("A")).pallet.standing
  signed_in(mailbox).post_call(Server.decisions.ship(Seen.of([shown]), ""))
}

// Each of these lists what someone may use, so a route that's added later is refused until it's
// listed.
const open_to_all =
  "/_calls/account/sign_in /_calls/account/join /_calls/reset/* /_calls/sign_out /_calls/session"

const open_to_members = """
  {open_to_all} /_calls/live /_calls/account/* /_calls/board/* /_calls/incidents/* /_calls/stock/*
  /_calls/pallet_record/* /_calls/lines/list /_calls/checks/list /_calls/checks/find
  /_calls/stop_list/* /_calls/stops/pallets_within /_calls/recall/*
  """

const refused_to_operators = """
  /_calls/* except {open_to_members} /_calls/checks/log /_calls/pallets/log
  /_calls/corrections/correct_pallet /_calls/decisions/ship /_calls/stops/log /_calls/stops/restart
  """

const refused_to_quality = """
  /_calls/* except {open_to_members} /_calls/checks/log /_calls/corrections/* /_calls/lines/*
  /_calls/decisions/release /_calls/decisions/scrap /_calls/decisions/take_back /_calls/stops/*
  /_calls/people/list /_calls/people/invite /_calls/people/withdraw /_calls/people/set_disabled
  """

const refused_to_admins = "/_calls/* except {open_to_members} /_calls/lines/* /_calls/people/*"

// This is called for each of two users, on one server. If the test can't make an export work, it
// prints a line to add here, and a release waits for that.
fn set_up_users(name: Str) -> Customer {
  (operator, signed_out, admin) = (invited(name).0, invited("old-{name}").0, signed_in("admin"))
  expect signed_out.post("/_calls/sign_out", "").status() == 204
  ((quality, _), (leaver, leaver_id)) =
    (invited("quality-{name}", :quality), invited("left-{name}", :quality))
  admin.send(Server.people.set_disabled(leaver_id, true))

  line = quality.send(Server.lines.add(Setup { ..short_goods(), name }))
  _ = operator.send(Server.checks.log(line, wet, at("04:00"), ""))
  _ = operator.send(Server.pallets.log(line, name, "Penne", at("06:00"), at("07:00")))
  for entry in [stop_entry("07:00", ended: "07:30"), stop_entry("08:00")] {
    _ = operator.send(Server.stops.log(line, entry))
  }

  Customer {
    people: [copy operator],
    staff: [copy admin, copy quality],
    staff_only: ["/_calls/people/*", "/_calls/lines/* except /_calls/lines/list"],
    refused: [
      (signed_out, "/_calls/* except {open_to_all}"),
      (leaver, "/_calls/* except {open_to_all}"),
      (operator, refused_to_operators),
      (quality, refused_to_quality),
      (admin, refused_to_admins),
    ],
  }
}
