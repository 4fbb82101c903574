import server/scenarios
import ./helpers { events_in, open_clinic, release_form, with_server }

with scenarios

test "the ledger tells a lot's whole story, even of doses that are gone" {
  with_server(() => {
    clinic = open_clinic()
    (team, a, b) = (clinic.team, clinic.a, clinic.b)
    _ = a.report_after(5m, 5)  // This changes nothing, so it has no entry.
    _ = a.report_after(5m, 12)
    _ = a.report_after(20m, 5)
    _ = b.report_after(0s, 5)
    moved = team.send(clinic.batch, a, b, 4).text_at("id")
    _ = team.pharmacist.post("/batches/{moved}/release", release_form(team.receive(moved, b), 1m))
    _ = team.nurse.post("/batches/{moved}/removals", `{"doses":4,"reason":"administered"}`)
    _ = team.nurse.post("/batches/{clinic.batch}/exposure", `{"seconds":60,"note":"Left out"}`)
    _ = team.pharmacist.post("/batches/{clinic.batch}/rejection", `{"note":"Recalled"}`)

    lot = clinic.look_at(clinic.batch).text_at("lot")
    expect events_in(team.nurse.get("/lots/{lot}/ledger"))
      == "delivered readings readings sent arrived released removed exposure_reported rejected"
    expect events_in(clinic.ledger_of(clinic.batch))
      == "delivered readings readings sent exposure_reported rejected"

    story = clinic.ledger_of(moved)
    expect events_in(story) == "sent arrived released removed"
    expect story.text_at("items.0.split_from") == clinic.batch
    expect story.text_at("items.2.by") == team.nurse.get("/staff").text_at("items.1.id")
    expect story.int_at("items.2.gap.seconds") == 300
    expect story.int_at("items.2.exposure_seconds") == 1260
    expect story.text_at("items.2.note") == "Checked the backup logger"
  })
}
