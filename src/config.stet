// The operator's list of offices.
import json { Json }
import settings
import system
import time
import web
import ./changes { Name }
import ./hours { Hours }
import ./permit { Area, Permit }

pub data Office {
  name: Text,
  site: web.Site,
  permit: Permit,
  hours: Hours,
  with_previous: Bool = false,
}

data AreaEntry { town: Name, district: Name? }

// A null district mustn't pass for none, which would give the office the whole town.
AreaEntry is Json { null_is_none = false }

data OfficeEntry {
  name: Name,
  url: Text,
  territory: List<AreaEntry>,
  fields: List<Name>,
  hours: Hours,
  periods_from: time.Date?,
  with_previous: Bool = false,
}

OfficeEntry is Json { null_is_none = false }

data ConfigFile is Json { offices: List<OfficeEntry> }

pub type Mistake = malformed(json.Error) | repeated_name(office: Text) | bad_url(office: Text)

pub Mistake is Shown {
  fn text(self) -> LogLine {
    match self {
      :malformed(cause) if cause.path.is_empty() => "the config: {cause.reason}"
      // The error's own text may leave out an unknown key.
      :malformed(cause) => "the config, at {cause.path}: {cause.reason}"
      :repeated_name(office) => "two offices are named {office}"
      :bad_url(office) => "the url of the office {office} isn't a plain http or https address"
    }
  }
}

// Call this inside `settings.load`.
pub fn read(file: Path) -> List<Office> {
  // With `settings.read_json`, the environment could let a misspelled key pass.
  source = settings.read_file(file)
  config = json.decode_strict<ConfigFile>(source) catch e { fail Mistake.malformed(e) }

  var offices = List<Office>()
  for entry in config.offices {
    if offices.any(office => office.name == entry.name) { fail Mistake.repeated_name(entry.name) }
    setting = system.Setting.read(entry.url) else fail Mistake.bad_url(entry.name)
    url = settings.parse_url(setting) else fail Mistake.bad_url(entry.name)
    site = web.site(url) catch _ { fail Mistake.bad_url(entry.name) }
    permit = Permit {
      territory: entry.territory.map(area => Area { town: area.town, district: area.district }),
      fields: entry.fields,
      periods_from: entry.periods_from,
    }

    offices.push(Office {
      name: entry.name,
      site,
      permit,
      hours: entry.hours,
      with_previous: entry.with_previous,
    })
  }

  offices
}

pub fn permits(offices: [Office]) -> Map<Text, Permit> {
  Map.of(offices, office => (office.name, office.permit))
}
