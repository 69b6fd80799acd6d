import widgets/toasts
import widgets/tooltips
import ./arrival { Arrival }
import ./date_bar { DateBar }
import ./group
import ./notes { Notes }
import ./planner { Planner }
import ./ranking { Ranking }
import ./seat_card { SeatCard }
import ./selection
import ./source
import ./source_bar { SourceBar }
import ./strips { Strips }
import ./summary { Summary }
import ./timeline { SeatBySeat, Timeline }
import ./toolbar { Toolbar }

view Page() {
  <div class="dark">
    <Toolbar/>
    <main>
      if source.is_loading {
        <p class="muted" role="status">"Counting the seats…"</p>
      } else {
        <SourceBar/>
        <Notes lounge={source.lounge}/>
        <DateBar/>
        <Summary/>
        if group.survey.minutes_judged() > 0 {
          <Strips/>
          <div class="close-up">
            <Timeline/>
            <div class="beside">
              <Arrival/>
            </div>
            <SeatBySeat/>
          </div>
          <Ranking/>
          <Planner/>
          <Caveat/>
          if selection.is_open and selection.seat is some(seat) { <SeatCard seat={seat}/> }
        }
      }
    </main>
    <tooltips.Tooltips/>
    <toasts.ToastList/>
  </div>
}

view Caveat() {
  <p class="caveat">
    "Lost time is when a group would have been turned away, had one come. "
    "Friends who left aren't in the records, so it isn't a count of lost customers."
  </p>
}
