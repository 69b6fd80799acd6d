// The dates that the owner is looking at.
import ./dates { Dates }
import ./source

var chosen: Dates? = none

pub live whole = Dates(source.lounge.season)

// Other records are never counted with the old dates, even in the moment before those are dropped.
pub live current = if @chosen is some(found) and found.season == @whole.season {
  found
} else {
  @whole
}

pub live span = @current.span()
pub live is_whole_season = @current.is_whole_season()

// This ends a sentence that would otherwise be taken to be about the whole season.
pub live proviso = if @is_whole_season { "" } else { " on these dates" }

task drop_with_the_records {
  restart on source.lounge

  @chosen = none
}

pub fn choose(dates: Dates) { @chosen = dates }

pub fn leaves_out(minute: Int) -> Bool { not @is_whole_season and not @span.has(minute) }
