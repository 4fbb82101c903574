import json
import tasks
import server/scenarios { Reply }
import ./helpers { OpenClinic, delivery, is_refused, open_clinic, with_server }

with scenarios

// Another product, which is kept at 2 to 25 degrees.
fn OpenClinic.add_hardy_product(self) -> Text { @team.add_product(6h, limits: (2, 25)) }

fn OpenClinic.deliver(self, take form: json.Writer) -> Reply {
  @team.nurse.post("/deliveries", form.finish())
}

fn OpenClinic.count_lots(self) -> Int { @team.nurse.get("/lots").int_at("items.size") }

test "a lot's code isn't given to another product, even once none of it is left" {
  with_server(() => {
    clinic = open_clinic()
    (team, other) = (clinic.team, clinic.add_hardy_product())
    if each(false, true) {
      all_given = `{"doses":10,"reason":"administered"}`
      expect team.nurse.post("/batches/{clinic.batch}/removals", all_given).status() == 200
    }

    form = delivery(other, clinic.b.id, 5, code: "ab123")
    expect is_refused(clinic.deliver(form), "lot_of_other_product")
    expect is_refused(clinic.deliver(form.put("even_if_unsuitable", true)), "lot_of_other_product")
    expect team.room_in(clinic.b) == 100 and clinic.count_lots() == 1
    expect clinic.deliver(delivery(other, clinic.b.id, 5, code: each("AB12", "AB1234"))).status()
      == 201
  })
}

test "other refusals come before a taken code's, and insisting on the code lifts none of them" {
  with_server(() => {
    clinic = open_clinic()
    other = clinic.add_hardy_product()
    var form = delivery(other, clinic.b.id, 101, code: "ab123")
    if each(false, true) { form = form.put("even_if_code_is_taken", true) }
    expect clinic.deliver(form).text_at("error") == "no_room"
    _ = clinic.b.report_after(1m, 9)
    expect clinic.deliver(form).text_at("error") == "unsuitable_fridge"
  })
}

test "two products share a code once someone insists, and a third still doesn't" {
  with_server(() => {
    clinic = open_clinic()
    (second, third, b) = (clinic.add_hardy_product(), clinic.add_hardy_product(), clinic.b.id)
    insisting = delivery(second, b, 5, code: "ab123").put("even_if_code_is_taken", true)
    expect clinic.deliver(insisting).text_at("product") == second
    for product in [clinic.product, second] {
      expect clinic.deliver(delivery(product, b, 1)).text_at("product") == product
    }

    expect is_refused(clinic.deliver(delivery(third, b, 1)), "lot_of_other_product")
      and clinic.count_lots() == 2
  })
}

test "of three products that race for a new code, one gets it" {
  with_server(() => {
    clinic = open_clinic()
    products = List.filled_by(3, _ => clinic.add_hardy_product())
    statuses = simulate(only: [], () => tasks.map_index(3, n => {
      clinic.deliver(delivery(products[n], clinic.b.id, 1, code: "CD456")).status()
    }))

    expect statuses.sorted() == [201, 409, 409] and clinic.count_lots() == 2
  })
}
