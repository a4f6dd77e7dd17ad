// Trying out a burn, without opening a case.
import error
import json { Json }
import server/http { Request, SignedIn }
import server/verbs { Verbs }
import ../drift { Burn }
import ../review { Prediction, Verdict }
import ../satellite { Label }
import ../situation { Situation }
import ../state { database }

pub fn add_routes(edit router: http.Router<Text>) {
  router.read("POST /satellites/:name/checks", try_burn)
}

data Report is Json { verdict: Verdict, predictions: List<Prediction> }

fn report(situation: Situation, burn: Burn) -> Report {
  predictions = review.predictions(situation, burn).sorted_by(each => each.closest_at)
  Report { verdict: review.verdict(predictions), predictions }
}

data Trial is Json { burn: Burn }

fn try_burn(_: SignedIn<Text>, request: Request, name: Label, trial: Trial) -> Report {
  now = Clock.now()
  database.read(request, state => report(error.found(state.situation(name, now)), trial.burn))
}
