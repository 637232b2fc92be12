// Draws up the ledger of a saved route, reusing its predictions until a hop changes.
import json { Json }
import logging
import settings
import server/cached
import server/http { Request, SignedIn }
import ./catalog
import ./hop_prediction { HopPrediction }
import ./ledger { Ledger }
import ./route { Hop, Name, share_bases }
import ./shares
import ./state { SavedRoute }

// The question has the hops themselves, so an edit to any of them asks a new one, and no entry can
// go out of date. A new name, objective or kind of objective asks the same one. It also has the
// engineer, or a quick answer would tell them that someone else has the same hops.
pub data Question is Json { engineer: Text, hops: List<Hop> }

pub type Predictor {}

pub Predictor is cached.Source {
  name = "predictions"
  ttl = forever

  fn answer(self, question: Question) -> List<HopPrediction> {
    logging.info("predict route", [("hops", "{question.hops.size}")])
    question.hops.map(hop => hop_prediction.predict(hop))
  }
}

pub fn new_cache() -> cached.Cache<Predictor> { cached.new(Predictor {}) }

// The ledger of one revision of a route.
pub type Report {
  pub readonly id: Text,
  pub readonly name: Name,
  pub readonly revision: Int,
  pub readonly ledger: Ledger,
}

// Whether the report has the saved route's name, revision, objective and its kind, and a line for
// each of its hops, in order.
spec fn Report.is_of(self, saved: SavedRoute) -> Bool {
  @name == saved.route.name
    and @revision == saved.revision
    and @ledger.objective == saved.route.objective_s
    and @ledger.two_way == saved.route.two_way
    and @ledger.lines.size == saved.route.hops.size
    and every at, line in @ledger.lines {
      line.prediction == hop_prediction.predict(saved.route.hops[at])
    }
}

// Panics unless `predictions` are those of the route's hops, in order.
pub fn Report.new(id: Str, saved: SavedRoute, predictions: [HopPrediction]) -> Report {
  claim result.id == id and result.is_of(saved)
  claim every at, line in result.ledger.lines {
    bases = share_bases(saved.route.hops)
    line.share.units == shares.allot(saved.route.objective_s.units, bases)[at]
  }

  // With no fixed share, the whole objective goes by length.
  spec has_none_fixed = every hop in saved.route.hops { hop.fixed_share_s is none }
  spec lengths = saved.route.hops.map(hop => shares.Weight(hop.length_km.units))

  claim if has_none_fixed {
    every at, line in result.ledger.lines {
      line.share.units == shares.apportion(saved.route.objective_s.units, lengths)[at]
    }
  }

  if predictions.map(predicted => predicted.hop) != saved.route.hops {
    panic("the cache answers for the hops that it's asked about")
  }

  prove every at, found in predictions {
    found == hop_prediction.predict(saved.route.hops[at])
  } by {
    hop_prediction.is_as_predicted(found)
  }

  drawn_up = Ledger(saved.route.objective_s, saved.route.two_way, saved.route.hops, predictions)
  spec bases = share_bases(saved.route.hops)
  prove if has_none_fixed {
    shares.sharing_lengths(bases) == lengths
      and shares.sharing_among(bases, bases.size) == bases.size
  }

  Report { id, name: saved.route.name, revision: saved.revision, ledger: drawn_up }
}

// main has to provide the cache, through `settings.Given`.
pub fn for_route(request: Request, caller: SignedIn<Text>, id: Str) -> Report {
  // It's the report of the route that this call found, for this caller and under this id.
  claim if succeeds {
    result.id == id and any catalog.find(_, asker, asked) returned saved {
      asker.id == caller.id and asked == id and result.is_of(saved)
    }
  }

  // An engineer is only given their own entries in the cache.
  claim before cached.Cache<Predictor>.ask(_, asked) { asked.engineer == caller.id }

  saved = catalog.find(request, caller, id)
  question = Question { engineer: caller.id, hops: saved.route.hops }
  predictions = settings.Given<cached.Cache<Predictor>>.get().ask(question)
  Report(id, saved, predictions)
}
