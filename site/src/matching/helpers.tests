// What the page makes of a registry, worked out afresh from all that desk.stet goes by.
import ../rules/registry { Registry }
import ./catalog { Catalog }
import ./naming { Namings, written_in }
import ./survey { Survey }

pub fn catalog_of(registry: Registry) -> Catalog {
  namings = Namings.of(written_in(registry.mentions), registry)
  Catalog.of(registry.mentions, namings, registry.amendments.withdrawals)
}

pub fn survey_of(registry: Registry) -> Survey { Survey.of(registry, catalog_of(registry)) }
