// Runs the real main with slips in its config.
import server/scenarios { CommandResult, Peers, run_command, write_file }
import ./testing/configs {
  AreaConfig, OfficeConfig, au_office, berg_office, closed_office, config_of,
}
import ./testing/samples { newcomer }
import ./testing/scenes {
  FakeOffices, catch_up, command, configure, options, report, run_once, with_offices, with_tool,
}

with scenarios, Peers = FakeOffices {}

fn district_and_town() -> List<OfficeConfig> {
  north = AreaConfig { town: "Altdorf", district: "Nord" }
  [
    OfficeConfig { ..closed_office("waste"), territory: [north] },
    OfficeConfig { ..closed_office("tax"), periods_from: "2026-01-01" },
  ]
}

// This is written out, since the batches that `report` writes have no nulls.
const three_households = """
  \{"changes": [
    \{"id": "r1", "household": "h1", "type": "register", "date": "2025-01-01",
     "address": \{"town": "Altdorf", "district": "Nord", "postcode": "90518", "street": "Am Bach 2"},
     "details": \{"members": "2", "name": "Maier"}},
    \{"id": "r2", "household": "h2", "type": "register", "date": "2025-01-01",
     "address": \{"town": "Altdorf", "district": "West", "postcode": "90518", "street": "Lindenweg 3"},
     "details": \{"members": "2", "name": "Maier"}},
    \{"id": "r3", "household": "h3", "type": "register", "date": "2025-01-01",
     "address": \{"town": "Altdorf", "district": null, "postcode": "90518", "street": "Markt 1"},
     "details": \{"members": "2", "name": "Maier"}},
    \{"id": "m1", "household": "h1", "type": "move", "date": "2026-09-01",
     "address": \{"town": "Neustadt", "postcode": "91413", "street": "Am Wall 8"}},
    \{"id": "m2", "household": "h1", "type": "move", "date": "2026-09-01",
     "address": \{"town": "Altdorf", "district": "Nord", "postcode": "90518", "street": "Am Bach 2"}}]}
  """

fn with_three_households(scene: fn()) {
  with_offices(district_and_town(), () => {
    write_file("data/inbox/1.json", three_households)
    catch_up()
    scene()
  })
}

test "an address whose district is null is only in a territory that has its whole town" {
  with_three_households(() => {
    expect command("view waste") == CommandResult {
      stdout: `{"household":"h1","fields":{"street":"Am Bach 2","members":"2"}}` + "\n",
    }

    rows = [("h1", "Am Bach 2"), ("h2", "Lindenweg 3"), ("h3", "Markt 1")].map(((id, street)) => {
      fields = "\"fields\":\{\"street\":\"{street}\",\"members\":\"2\"}"
      "\{\"household\":\"{id}\",{fields},\"periods\":[\{\"from\":\"2026-01-01\",{fields}}]}\n"
    })

    expect command("view tax") == CommandResult { stdout: rows.join("") }
  })
}

fn expect_refusal(arguments: Str, key: Str) {
  for variable in ["", "STET_UNKNOWN_KEYS=warn"] {
    result = run_command("{variable} {options} {arguments}")
    expect result.exit_code == 2 and result.stdout == ""
    expect result.stderr.contains(key) and not result.stderr.contains("STET_UNKNOWN_KEYS")
  }
}

test "a slip in a district stops every command, whatever the environment says" {
  (slip, key) = each((`"district":null`, "district"), (`"distrikt":"Nord"`, "distrikt"))
  with_three_households(() => {
    write_file("offices.json", config_of(district_and_town()).replace(`"district":"Nord"`, slip))
    report("2", [newcomer("h4", "Altdorf")])
    for arguments in ["view waste", "run --once", "status"] { expect_refusal(arguments, key) }

    configure(district_and_town())
    expect command("status") == CommandResult {
      stdout: """
        inbox: 1 waiting, 0 refused
        registry: 3 households, 0 changes held for later
        waste: closed, 1 behind, holds 0 households
        tax: closed, 3 behind, holds 0 households

        """,
    }
  })
}

// This has every key that a config may have.
const full_config = """
  \{"offices": [\{"name": "waste", "url": "http://127.0.0.1:9", "fields": ["street"],
    "territory": [\{"town": "Altdorf", "district": "Nord"}, \{"town": "Neustadt"}],
    "periods_from": "2026-01-01", "with_previous": true,
    "hours": \{"open": [\{"days": ["sun"], "from": "08:00", "until": "09:00"}],
              "closed": [\{"from": "2027-12-24", "through": "2028-01-02"}]}}]}
  """

// Returns each position in the full config that comes straight after this text.
fn positions_after(text: Str) -> List<Size> {
  var positions = List<Size>()
  for at in 0..full_config.size {
    if full_config[..at].ends_with(text) { positions.push(at) }
  }

  positions
}

// Returns the full config with this JSON in place of the value that begins here.
fn with_value_at(at: Size, value: Str) -> Text {
  var end = at + 1
  while json.find_error(full_config[at..end], from_request: false) is not none { end += 1 }
  "{full_config[..at]}{value}{full_config[end..]}"
}

fn expect_wrong_config(text: Str, key: Str) {
  with_tool(() => {
    write_file("offices.json", full_config)
    expect run_once() == 0
    write_file("offices.json", text)
    for arguments in ["run --once", "status", "view waste"] { expect_refusal(arguments, key) }
  })
}

test "no object in the config takes an unknown key" {
  (at, value) = (each(positions_after("\{")), each(`"Nord"`, "null"))
  expect_wrong_config("{full_config[..at]}\"ward\": {value}, {full_config[at..]}", "ward")
}

test "no key in the config takes null" {
  at = each(positions_after(`": `))
  key = full_config[..at - 3].cut_last('"').1 else panic("a key is in quotes")
  expect_wrong_config(with_value_at(at, "null"), key)
}

fn expect_wrong_value(key: Str, value: Str) {
  expect_wrong_config(with_value_at(positions_after("\"{key}\": ")[0], value), key)
}

test "periods_from has to be a date" {
  wrong = each(
    `"2026-02-30"`,
    `"2026-1-1"`,
    `"2026-01-01T00:00:00Z"`,
    `""`,
    "20260101",
    "true",
    "null",
    "[]",
  )
  expect_wrong_value("periods_from", wrong)
}

test "with_previous has to be true or false" {
  expect_wrong_value("with_previous", each(`"yes"`, `"true"`, "null", "1", "[]"))
}

test "a mistake in the config stops the program" {
  (wrong, message) = each(
    (
      config_of([au_office(), OfficeConfig { ..berg_office(), name: "au" }]),
      "two offices are named au",
    ),
    (
      config_of([OfficeConfig { ..au_office(), url: "ftp://127.0.0.1:9" }]),
      "the url of the office au",
    ),
    (full_config.replace(`"Neustadt"`, `"Neustadt", "distrikt": "Nord"`), "distrikt"),
    (full_config.replace("09:00", "25:00"), "until"),
  )
  expect_wrong_config(wrong, message)
}
