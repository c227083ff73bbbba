// What the page makes of a registry, worked out afresh from all that desk.stet goes by.
import ../rules/registry { Registry }
import ./catalog { Catalog, real_names_in }
import ./survey { Survey }

pub fn catalog_of(registry: Registry) -> Catalog {
  Catalog.of(registry.mentions, real_names_in(registry), registry.amendments.withdrawals)
}

pub fn survey_of(registry: Registry) -> Survey { Survey.of(registry, catalog_of(registry)) }
