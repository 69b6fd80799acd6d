// A bank that's tried as the only kept seats.
import ./effect { Effect }
import ./kept { Kept }
import ./plan { Terms }
import ./replay { Replay }
import ./sign { survey_with_sign }
import ./survey { Survey }
import ./verdict { GroupSize }

pub data Candidate { bank: List<Size>, effect: Effect, moved: Int }

pub fn Candidate.new(recorded: Survey, bank: [Size], size: GroupSize, terms: Terms) -> Candidate {
  kept = Kept.of(bank)
  replay = Replay(recorded.seats, kept, terms)
  planned = survey_with_sign(replay.seats, kept, terms, size, recorded.season, recorded.stay)
  Candidate {
    bank,
    effect: Effect(recorded, planned.on(recorded.dates), size),
    moved: replay.moved_on(recorded.dates),
  }
}

// The greatest net gain comes first, and ties are in the floor's order.
pub fn best_first(tried: [Candidate]) -> List<Candidate> {
  claim is_permutation(result, tried)
  claim every i in 1..result.size {
    (one, next) = (result[i - 1], result[i])
    ahead = (one.effect.won - one.effect.given_up) - (next.effect.won - next.effect.given_up)
    ahead > 0 or (ahead == 0 and (one.bank.first() else 0) <= (next.bank.first() else 0))
  }

  tried.sorted_by(it => (-it.effect.gain(), it.bank.first() else 0))
}
