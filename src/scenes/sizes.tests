// The limits on the size of a body, a record and a page of boreholes.
import server/scenarios
import ../main { with_server }
import ./helpers/bodies { findings, grant, new_year, record, rectangle }
import ./helpers/replies { expect_refusal }
import ./helpers/requests { add_boreholes, add_firm }
import ./helpers/setups { draw_e }

test "a body has up to 64 KiB, except for boreholes" with scenarios {
  with_server(() => {
    head = draw_e()
    change = grant("g", add_firm(head, "acme"), rectangle(0, 0, 50, 50), new_year(2040))
    proposal = "\{\"change\":{change}}"
    expect head.post("/changes/preview", proposal.pad_end(65_536)).status() == 200
    expect head.post("/changes/preview", proposal.pad_end(65_537)).status() == 413

    batch = "\{\"boreholes\":[{record("A", "E", 10, 10)}]}"
    expect head.post("/boreholes", batch.pad_end(65_537)).status() == 201
  })
}

test "a layer's description has up to 500 bytes, however few characters that is" with scenarios {
  with_server(() => {
    head = draw_e()
    longest = record("A", "E", 10, 10, described_as("ş".repeat(250)))
    expect add_boreholes(head, [longest]).status() == 201
    expect head.get("/boreholes/A").body == longest

    reply = add_boreholes(head, [record("B", "E", 10, 10, described_as("ş".repeat(250) + "a"))])
    expect_refusal(reply, "bad_request")
    expect reply.text_at("field") == "boreholes[0].layers[0].description"
  })
}

fn described_as(description: Str) -> Text {
  layer = "\{\"soil\":\"clay\",\"bottom_cm\":100,\"description\":\"{description}\"}"
  "\"drilled_on\":\"2026-05-04\",\"layers\":[{layer}]"
}

test "a record has up to 200 layers" with scenarios {
  with_server(() => {
    head = draw_e()
    layers: List<(Text, Int)> = List.filled_by(201, i => ("clay", i + 1))
    reply = add_boreholes(head, [record("A", "E", 10, 10, findings("2026-05-04", layers))])
    expect_refusal(reply, "bad_request")
    expect reply.text_at("field") == "boreholes[0].layers"

    most = record("A", "E", 10, 10, findings("2026-05-04", layers[..200]))
    expect add_boreholes(head, [most]).status() == 201
  })
}

test "a steward's page has up to 500 boreholes" with scenarios {
  with_server(() => {
    head = draw_e()
    expect head.get("/boreholes?limit=500").status() == 200
    expect_refusal(head.get("/boreholes?limit=501"), "bad_request")
  })
}
