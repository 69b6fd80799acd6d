// The group that the owner is asking about, and what the season holds for it.
import ./blame
import ./effect { Effect }
import ./picked
import ./seat { Stay }
import ./source
import ./span { join_minutes }
import ./survey { Survey }
import ./trial
import ./verdict { GroupSize }

pub const sizes: List<GroupSize> = [2, 3, 4, 5, 6, 7, 8, 9, 10]
pub const stays: List<Stay> = [1, 30, 60, 90, 120, 180, 240]

pub var size: GroupSize = 5
pub var stay: Stay = 60

// A survey serves every size and any dates, so only a change of stay or of records repeats it.
live all_recorded = Survey(source.lounge.seats, source.lounge.season, @stay)
live all_planned = trial.replay.map(it => Survey(it.seats, source.lounge.season, @stay))

pub live recorded = @all_recorded.on(picked.span)
pub live planned = @all_planned.map(it => it.on(picked.span))
pub live effect = @planned.map(it => Effect(@recorded, it, @size))

// The season that the page is showing.
pub live survey = if trial.is_shown and @planned is some(found) { found } else { @recorded }
pub live losses = @survey.losses(@size)
pub live ranking = blame.rank(@survey.seats, @losses, @stay)

// A spell is an unbroken stretch of lost time.
pub live spells = join_minutes(@losses.map(loss => loss.minute))

pub fn choose_size(chosen: GroupSize) { @size = chosen }

pub fn choose_stay(chosen: Stay) { @stay = chosen }
