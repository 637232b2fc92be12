// Draws up the ledger of a saved route, reusing its predictions until a hop changes.
import logging
import settings
import server/cached
import server/http { Request, SignedIn }
import ./catalog
import ./ledger { Ledger }
import ./prediction { Prediction }
import ./route { Hop, Name }

// The question is the hops themselves, so an edit to any of them asks a new one, and no entry can
// go out of date. A new name or objective for the route asks the same one.
pub type Predictor {}

pub Predictor is cached.Source {
  name = "predictions"
  ttl = forever

  fn answer(self, hops: List<Hop>) -> List<Prediction> {
    logging.info("predict route", [("hops", "{hops.size}")])
    hops.map(hop => prediction.predict(hop))
  }
}

pub fn new_cache() -> cached.Cache<Predictor> { cached.new(Predictor {}) }

// The ledger of one revision of a route.
pub data Report { id: Text, name: Name, revision: Int, ledger: Ledger }

// main has to provide the cache, through `settings.Given`.
pub fn for_route(request: Request, caller: SignedIn<Text>, id: Str) -> Report {
  saved = catalog.find(request, caller, id)
  predictions = settings.Given<cached.Cache<Predictor>>.get().ask(saved.route.hops)
  if predictions.map(predicted => predicted.hop) != saved.route.hops {
    panic("the cache answers for the hops that it's asked about")
  }

  ledger = Ledger(saved.route.objective_s, predictions)
  Report { id, name: saved.route.name, revision: saved.revision, ledger }
}
