// The group that the owner is asking about, and what the season holds for it.
import ./blame
import ./effect { Effect }
import ./picked
import ./seat { Stay }
import ./sign { survey_with_sign }
import ./source
import ./span { join_minutes }
import ./survey { Survey }
import ./trial
import ./verdict { GroupSize }

pub const sizes: List<GroupSize> = [2, 3, 4, 5, 6, 7, 8, 9, 10]
pub const stays: List<Stay> = [1, 30, 60, 90, 120, 180, 240]

// Every sign shuts out this size, since the smallest party is at least two.
const lone_player: GroupSize = 1

pub var size: GroupSize = 5
pub var stay: Stay = 60

// A survey serves every size and any dates, so only a change of stay or of records repeats it.
live all_recorded = Survey(source.lounge.seats, source.lounge.season, @stay)

// A plan has two: one for the sizes that its sign lets in, and one for those that it shuts out.
// Any size on that side can stand for the rest, and each survey is only worked out if it's needed.
live all_let_in = survey_for(trial.terms.smallest)
live all_shut_out = survey_for(lone_player)
live let_in = @all_let_in.map(it => Frozen.of(it.on(picked.span)))
live shut_out = @all_shut_out.map(it => Frozen.of(it.on(picked.span)))
live is_let_in = trial.terms.lets_in(@size)

pub live recorded = Frozen.of(@all_recorded.on(picked.span))
pub live planned = planned_for(@is_let_in)
pub live effect = @planned.map(it => Effect(@recorded, it, @size))

// The season that the page is showing.
pub live survey = if trial.is_shown and @planned is some(found) { found } else { @recorded }
pub live has_closed_seats = trial.is_shown and not @is_let_in
pub live losses = @survey.losses(@size)
pub live ranking = blame.rank(@survey.seats, @losses, @stay)

// A spell is an unbroken stretch of lost time.
pub live spells = join_minutes(@losses.map(loss => loss.minute))

fn survey_for(friends: GroupSize) -> Survey? {
  replay = try trial.replay
  survey_with_sign(replay.seats, trial.kept, trial.terms, friends, source.lounge.season, @stay)
}

// The surveys are frozen, so that this hands one over without copying it.
fn planned_for(is_allowed: Bool) -> Frozen<Survey>? {
  if is_allowed { @let_in } else { @shut_out }
}

// The time that a group of any size loses in the season that the page is showing.
pub fn time_lost_by(friends: GroupSize) -> Size {
  if trial.is_shown and planned_for(trial.terms.lets_in(friends)) is some(found) {
    return found.minutes_of(:scattered, friends)
  }

  @recorded.minutes_of(:scattered, friends)
}

pub fn choose_size(chosen: GroupSize) { @size = chosen }

pub fn choose_stay(chosen: Stay) { @stay = chosen }
