// Why the hours and the weeks add up.
part of heat

proof fn counts_its_minutes(
  survey: Survey,
  vacancies: [Vacancy?],
  from: Int,
  to: Int,
  wanted: Verdict,
  size: GroupSize,
) {
  spec count = survey.vacancies.size
  spec first = min(max(from - survey.season.from, 0), count)
  spec end = min(max(to - survey.season.from, 0), count)

  require from <= to and vacancies == survey.vacancies[first..end]

  claim vacancies.count(vacancy => vacancy?.verdict(size) == wanted)
    == survey.minutes_between(from, to, wanted, size)

  prove every n in 0..=count {
    survey.vacancies[min(first, n)..min(end, n)].count(vacancy => vacancy?.verdict(size) == wanted)
      == range_list(0, n)
        .count(i => first <= i < end and survey.vacancies[i]?.verdict(size) == wanted)
  }
}

proof fn laying_over_keeps_total(all: [Week], laid: [Tally], wanted: Verdict) {
  require every one in all { one.hours.size == laid.size }
  require every i in 0..laid.size {
    laid[i].of(wanted) == all.sum(one => one.hours[i].of(wanted))
  }

  claim sum_of(laid, wanted) == all.sum(one => sum_of(one.hours, wanted))

  sum_by_rows_or_columns(
    all,
    range_list(0, laid.size),
    (one, i) => one.hours.get(i)?.of(wanted) else 0,
    one => sum_of(one.hours, wanted),
    i => laid.get(i)?.of(wanted) else 0,
  )
}

// Periods that follow each other count each of their minutes once.
proof fn periods_add_up(
  survey: Survey,
  counts: [Int],
  from: Int,
  length: Int,
  wanted: Verdict,
  size: Int,
) {
  require length > 0
  require every i, count in counts {
    count == survey.minutes_between(from + i * length, from + (i + 1) * length, wanted, size)
  }

  claim counts.sum() == survey.minutes_between(from, from + counts.size * length, wanted, size)

  if counts.size > 0 {
    periods_add_up(survey, counts[..counts.size - 1], from, length, wanted, size)
  }
}

proof fn has_every_arrival(survey: Survey, from: Int, to: Int, wanted: Verdict, size: Int) {
  require from <= max(survey.season.from, survey.dates.from)
  require min(survey.season.from + survey.vacancies.size, survey.dates.to) <= to
  claim survey.minutes_between(from, to, wanted, size) == survey.season_total(wanted, size)
}
