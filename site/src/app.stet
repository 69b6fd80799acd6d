import widgets/toasts
import widgets/tooltips
import ./arrival { Arrival }
import ./group
import ./ranking { Ranking }
import ./seat_card { SeatCard }
import ./selection
import ./source
import ./source_bar { SourceBar }
import ./strips { Strips }
import ./summary { Summary }
import ./timeline { SeatBySeat, Timeline }
import ./toolbar { Toolbar }

view Page() {
  <div class="dark">
    <Toolbar/>
    <main>
      if source.is_loading {
        <p class="muted" role="status">"Counting the seats…"</p>
      } else {
        <SourceBar/>
        <Summary/>
        if group.survey.judged() is not none {
          <Strips/>
          <div class="close-up">
            <Timeline/>
            <div class="beside">
              <Arrival/>
            </div>
            <SeatBySeat/>
          </div>
          <Ranking/>
          if selection.seat is some(seat) { <SeatCard seat={seat}/> }
        }
      }
    </main>
    <tooltips.Tooltips/>
    <toasts.ToastList/>
  </div>
}
