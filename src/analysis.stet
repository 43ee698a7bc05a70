// All that a command has worked out about a catalog. Every output is made from this.
import ./catalog { Catalog }
import ./conventions { Conventions }
import ./rivals { Judgment, Rival }
import ./study { Settings, Study }

pub data Analysis {
  catalog: Catalog,
  settings: Settings,
  rules: Conventions,
  study: Study,
  judgment: Judgment,
}

pub fn Analysis.new(
  take catalog: Catalog,
  settings: Settings,
  rules: Conventions,
  given: [Rival],
) -> Analysis {
  found = Study(catalog, settings, rules)
  judgment = rivals.judge(given, catalog.collection, found, settings)
  Analysis { catalog, settings, rules, study: found, judgment }
}
