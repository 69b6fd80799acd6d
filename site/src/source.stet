// The lounge that the page shows.
import ./sample { sample_season }

pub live lounge = sample_season()
