import tasks
import server/scenarios { day, move_clock }
import ./garages { family }
import ./scenes { list_plate, open_account, operator, report, sell_permit, with_server }

with scenarios

fn inside(account: Str) -> Text {
  reply = operator().get("{account}/inside")
  cars = List.filled_by(reply.int_at("cars.size"), i => {
    "{reply.text_at("cars.{i}.plate")} {reply.text_at("cars.{i}.status")}"
  })

  cars.join(", ")
}

test "a waiting car is covered as soon as its colleague leaves" {
  with_server(() => {
    (home, _) = (family(), open_account("Nobody in"))
    report("entry", "MUM1", "2027-03-01 08:00")
    report("entry", "DAD2", "2027-03-01 09:00")
    expect inside(home) == "MUM1 covered, DAD2 uncovered"

    everyone = operator().get("/inside")
    expect everyone.int_at("items.size") == 1
    expect everyone.text_at("items.0.cars.1.reason") == "permit_full"
    expect everyone.json_at("items.0.cars.0.reason") == "null"

    report("exit", "MUM1", "2027-03-01 09:00")
    expect inside(home) == "DAD2 covered"
  })
}

test "a car that hasn't been seen for days is unknown until someone checks" {
  with_server(() => {
    home = family()
    report("entry", "MUM1", "2027-03-01 08:00")
    move_clock(day * 4)
    report("entry", "DAD2", "2027-03-05 08:00")
    expect inside(home) == "MUM1 unknown, DAD2 unknown"

    (kind, expected) = each(("seen", "MUM1 covered, DAD2 uncovered"), ("absent", "DAD2 covered"))
    report(kind, "MUM1", "2027-03-05 08:30")
    expect inside(home) == expected
  })
}

test "cars that race in at the same instant share the spaces in the order of their plates" {
  with_server(() => {
    acme = open_account("Acme")
    sell_permit(acme, "2027-03", 2)
    for i in 0..3 { list_plate(acme, "X{i}") }
    _ = simulate(
      only: [],
      () => tasks.map_index(3, i => report("entry", "X{i}", "2027-03-01 08:00")),
    )
    expect inside(acme) == "X0 covered, X1 covered, X2 uncovered"
  })
}
