// The clerk's work, which is saved in the browser. Other files can read it, and can change it only
// by calling the functions here.
import json { Json }
import storage
import ./books/westerveen
import ./matching/catalog { Catalog }
import ./matching/survey { Survey }
import ./rules/answers { Answer }
import ./rules/registry { Registry }

pub data Work { registry: Registry }
pub Work is Json

live store = storage.slot("work", Work { registry: westerveen.registry() }, area: :unsent)

pub live registry = @store.value.registry
pub live is_unreadable = @store.is_unreadable

// An answer leaves the mentions as they were, so this keeps it from remaking the catalog.
live mentions = @registry.mentions

pub live catalog = Catalog.of(@mentions)
pub live survey = Survey.of(@registry, @catalog)

// Returns false if the registry refused the answer.
pub fn give(answer: Answer) -> Bool { @store.change(work => work.registry.give(answer)) }
