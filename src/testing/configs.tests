// The offices that the tests put in a config. These types don't borrow from the program's own.
import json { Json }
import server/scenarios { peer_address }

pub data AreaConfig { town: Text, district: Text? = none }
data Window { days: List<Text>, from: Text, until: Text }
pub type HoursConfig { open: List<Window> }

pub HoursConfig is Json

pub data OfficeConfig {
  name: Text,
  url: Text,
  territory: List<AreaConfig>,
  fields: List<Text>,
  hours: HoursConfig,
  periods_from: Text? = none,
  with_previous: Bool? = none,
}

data Config is Json { offices: List<OfficeConfig> }

pub fn config_of(offices: [OfficeConfig]) -> Text { json.encode(Config { offices }) }

pub fn towns(names: [Str]) -> List<AreaConfig> { names.map(town => AreaConfig { town }) }

pub fn usual_offices() -> List<OfficeConfig> { [au_office(), berg_office(), tax_office()] }

// Au and Berg each have a waste office that's always open.
pub fn au_office() -> OfficeConfig { waste_office("au", "Au") }

pub fn berg_office() -> OfficeConfig { waste_office("berg", "Berg") }

fn waste_office(name: Str, town: Str) -> OfficeConfig {
  days: List<Text> = ["mon", "tue", "wed", "thu", "fri", "sat", "sun"]
  OfficeConfig {
    name,
    url: "{peer_address(name)}",
    territory: towns([town]),
    fields: ["street", "name"],
    hours: HoursConfig { open: [Window { days, from: "00:00", until: "00:00" }] },
  }
}

// They share a tax office, which is open on Monday and Wednesday mornings.
pub fn tax_office() -> OfficeConfig {
  OfficeConfig {
    name: "tax",
    url: "{peer_address("tax")}",
    territory: towns(["Au", "Berg"]),
    fields: ["town", "religion"],
    hours: HoursConfig { open: [Window { days: ["mon", "wed"], from: "08:00", until: "12:00" }] },
  }
}

// An office of Altdorf that's never open, for tests of what the commands print.
pub fn closed_office(name: Str) -> OfficeConfig {
  OfficeConfig {
    name,
    url: "http://127.0.0.1:9",
    territory: towns(["Altdorf"]),
    fields: ["street", "members"],
    hours: HoursConfig { open: [] },
  }
}
