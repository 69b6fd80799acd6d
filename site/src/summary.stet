// The season's answer in a sentence, and how it changes with the size of the group.
import ./breaks { shortest_break }
import ./calendar { duration_label }
import ./date_bar { DatesNote }
import ./group
import ./picked
import ./selection
import ./source
import ./verdict { Verdict }
import ./wording { percent, percent_label, total_label, verdict_label }

pub view Summary() {
  live judged = group.survey.minutes_judged()

  <section class="summary">
    <div>
      <DatesNote/>
      <Headline judged={@judged}/>
      if @judged > 0 { <Shares judged={@judged}/> }
      if not group.survey.breaks.is_empty() { <Breaks/> }
      if @judged > 0 {
        <button class="link to-planner" on.click={go_to_planner()}>
          "Try keeping seats for groups"
        </button>
      }
    </div>
    if @judged > 0 { <BySize/> }
  </section>
}

fn go_to_planner() {
  Window.focus("planner")
  Window.scroll_to("planner")
}

view Headline(judged: Int) {
  if judged == 0 and not picked.is_whole_season {
    <h1>"These dates have nothing to count."</h1>
    <p class="lead">
      "A stay of {duration_label(group.stay)} that starts on them would meet a break, or run outside the records. "
      "Pick other dates, or the whole season."
    </p>
  } else if judged == 0 {
    <h1>
      if group.survey.breaks.is_empty() {
        "These records are shorter than a stay of {duration_label(group.stay)}."
      } else {
        "No stretch of these records is long enough for a stay of {duration_label(group.stay)}."
      }
    </h1>
    <p class="lead">"Choose a shorter stay, or add more sessions."</p>
  } else {
    <h1>
      if group.losses.is_empty() {
        "Groups of {group.size} lost no time to scattered seating."
      } else {
        "For "
        <em>{total_label(group.losses.size)}</em>
        " there were seats for {group.size} friends, but not side by side."
      }
    </h1>
    <p class="lead">
      "Imagine them walking in at each minute of {if picked.is_whole_season { "the season" } else { "these dates" }}. They need {group.size} working "
      "computers in a row, with no aisle between, that all stay free for {duration_label(group.stay)}."
      if group.ranking.first() is some(worst) {
        " No seat broke a run more often than "
        <button class="link" on.click={selection.open(worst.seat)}>
          "{source.lounge.seats[worst.seat].name}"
        </button>
        "."
      }
    </p>
  }
}

view Shares(judged: Int) {
  live shares = Verdict.all.map(verdict => (verdict, group.survey.minutes_of(verdict, group.size)))

  <div class="share-bar" aria-hidden="true">
    for (verdict, minutes) in @shares key verdict.name {
      <span class="is-{verdict.name}" style.width="{percent(minutes, judged)}%"></span>
    }
  </div>
  <dl class="shares">
    for (verdict, minutes) in @shares key verdict.name {
      <div>
        <dt class="key is-{verdict.name}">{verdict_label(verdict)}</dt>
        <dd>{total_label(minutes)} " " <small>{percent_label(minutes, judged)}</small></dd>
      </div>
    }
  </dl>
}

view Breaks() {
  live count = group.survey.breaks.size
  live length = duration_label(group.survey.breaks.sum(it => it.minutes()))

  <p class="breaks">
    if not picked.is_whole_season { "In the whole season, " }
    if @count == 1 {
      "1 break of {@length} is left out. "
    } else {
      "{@count.with_commas()} breaks, of {@length} in all, are left out. "
    }
    "A break is {duration_label(shortest_break)} or more with no session at any seat."
  </p>
}

view BySize() {
  live totals = group.sizes.map(size => group.time_lost_by(size))
  live most = @totals.max() else 0

  <div class="panel by-size">
    <h2>"Time lost, by size of group"</h2>
    <div class="bars">
      for i, size in group.sizes key size {
        total = total_label(@totals[i])
        <button
          class="plain"
          aria-label="Groups of {size} lost {total}"
          aria-pressed={size == group.size}
          on.click={group.choose_size(size)}
        >
          <span class="track">
            <span class="bar" style.height="{percent(@totals[i], @most)}%">
              <small>{total.replace("h ", "h\n")}</small>
            </span>
          </span>
          "{size}"
        </button>
      }
    </div>
  </div>
}
