// The operator's list of offices.
import json { Json }
import settings
import system
import time
import web
import ./changes { Name }
import ./hours { Hours }
import ./permit { Area, Permit }

pub data Office {
  name: Text,
  site: web.Site,
  permit: Permit,
  hours: Hours,
  with_previous: Bool = false,
}

data OfficeEntry {
  name: Name,
  url: system.Setting,
  territory: List<Area>,
  fields: List<Name>,
  hours: Hours,
  periods_from: time.Date?,
  with_previous: Bool = false,
}

OfficeEntry is Json { null_is_none = false }

data ConfigFile is Json { offices: List<OfficeEntry> }

pub type Mistake = repeated_name(office: Text) | bad_url(office: Text)

pub Mistake is Shown {
  fn text(self) -> LogLine {
    match self {
      :repeated_name(office) => "two offices are named {office}"
      :bad_url(office) => "the url of the office {office} isn't a plain http or https address"
    }
  }
}

// Call this inside `settings.load`.
pub fn read(file: Path) -> List<Office> {
  var offices = List<Office>()
  for entry in settings.read_json<ConfigFile>(file).offices {
    if offices.any(office => office.name == entry.name) { fail Mistake.repeated_name(entry.name) }
    url = settings.parse_url(entry.url) else fail Mistake.bad_url(entry.name)
    site = web.site(url) catch _ { fail Mistake.bad_url(entry.name) }
    permit = Permit {
      territory: entry.territory,
      fields: entry.fields,
      periods_from: entry.periods_from,
    }

    offices.push(Office {
      name: entry.name,
      site,
      permit,
      hours: entry.hours,
      with_previous: entry.with_previous,
    })
  }

  offices
}

pub fn permits(offices: [Office]) -> Map<Text, Permit> {
  Map.of(offices, office => (office.name, office.permit))
}
