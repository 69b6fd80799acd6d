// The free seats and the longest free run, minute by minute.
import ./group
import ./paths
import ./position
import ./source
import ./wording { percent }

pub view Plots() {
  live vacancies = group.survey.during(position.shown).list()

  <Plot
    kind="free"
    title="Free seats"
    values={@vacancies.map(it => it?.free)}
    most={source.lounge.seats.size}
  />
  <Plot
    kind="run"
    title="Longest free run"
    values={@vacancies.map(it => it?.longest)}
    most={source.lounge.longest_bank()}
  />
}

view Plot(kind: Literal, title: Str, values: [Size?], most: Int) {
  live top = max(most, group.size)
  live lost = paths.bars(group.spells, position.shown)
  live left = max(group.survey.season.from - position.shown.from, 0)
  live known = values.filter_map(it => it)
  live range = if (@known.min(), @known.max()) is (some(low), some(high)) {
    "from {low} to {high}"
  } else {
    "with no arrival judged"
  }

  <figure class="plot plot-{kind}">
    <figcaption>{title}</figcaption>
    <div class="frame">
      <svg viewBox="0 0 {position.shown.minutes()} 1" preserveAspectRatio="none" aria-hidden="true">
        <path class="lost" d={@lost}/>
        <path class="lost-edge" transform="scale(1 0.04)" d={@lost}/>
      </svg>
      <svg
        viewBox="0 {-@top} {position.shown.minutes()} {@top}"
        preserveAspectRatio="none"
        role="img"
        aria-label="{title}, {@range}"
      >
        <path class="curve" d={paths.steps(values, @left)}/>
      </svg>
      // The top of the scale isn't labeled if the group's line would crowd it.
      if percent(group.size, @top) < 85.0 {
        <span class="level" style.bottom="100%"><span>"{@top}"</span></span>
      }
      <span class="level needed" style.bottom="{percent(group.size, @top)}%">
        <span>"{group.size}"</span>
      </span>
    </div>
  </figure>
}
