import widgets/dialog
import widgets/toasts
import widgets/tooltips
import ./board { Board }
import ./controls { Controls }
import ./ending { Ending }
import ./new_crossing { NewCrossing }
import ./play
import ./story
import ./top_bar { TopBar }

view Page() {
  var is_choosing = false

  <main class="game">
    <TopBar on.new_crossing={@is_choosing = true}/>
    <Board/>
    <div class="dock" class.floating={play.revealed is none}>
      <p class="news" role="status">{play.news else story.opening(play.chart)}</p>
      if play.revealed is none {
        <Controls/>
      } else {
        <Ending on.new_crossing={@is_choosing = true}/>
      }
    </div>
    if @is_choosing { <NewCrossing on.close={@is_choosing = false}/> }
    <dialog.ConfirmDialog/>
    <toasts.ToastList/>
    <tooltips.Tooltips/>
  </main>
}
