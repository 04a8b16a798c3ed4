// Repeats a survey until the installation has held still.
import tasks
import ./places { Place }
import ./scopes { Scope, ScopeError }
import ./survey { Survey }
import ./view { View }

const pause_between_attempts = 100ms

pub type Attempts = Int where it >= 1

// A survey during which nothing changed, and the places whose changes spoiled the earlier ones.
pub data Settled { survey: Survey, changed: List<Place> }

// The installation changed during every attempt. `changed` is from the last one.
pub data Unsettled { changed: List<Place> }

type Attempt = surveyed(Survey) | misfit(ScopeError)

// After a change, everything is examined again, and not just what was reached through it. Telling
// that the rest still holds would take the same reads.
pub fn run(scope: Scope, attempts: Attempts) -> Settled {
  // A survey is only returned if the latest check for changes found none.
  claim if succeeds { last View.changes returned changes and changes.is_empty() }

  // It's the latest survey, and the check was of the view that it left.
  claim if succeeds {
    last survey.examine returned found and identical(found, result.survey)
  }

  claim if succeeds {
    last survey.examine(used, _) returned _
      and last View.changes(checked) returned _
      and identical(checked, used)
  }

  var changed = Set<Place>(), attempts_made = 0
  loop {
    var view = View()

    // A flip can make the scope seem wrong for an instant, so that finding has to hold still too.
    attempt = Attempt.surveyed(survey.examine(edit view, scope)) catch ScopeError(e) {
      Attempt.misfit(e)
    }

    latest = view.changes()
    if latest.is_empty() {
      match take attempt {
        :surveyed(found) => return Settled { survey: found, changed: changed.keys().sorted() }
        :misfit(error) => fail error
      }
    }

    attempts_made += 1
    if attempts_made == attempts or tasks.sleep(pause_between_attempts) is not :woke {
      fail Unsettled { changed: latest.keys().sorted() }
    }

    changed.add_all(latest)
  }
}
