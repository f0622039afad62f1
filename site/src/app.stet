import widgets/tooltips
import ./board { Board }
import ./controls { Controls }
import ./ending { Ending }
import ./play
import ./story
import ./top_bar { TopBar }

view Page() {
  <main class="game">
    <TopBar/>
    <Board/>
    <div class="dock" class.floating={play.revealed is none}>
      <p class="news" role="status">{play.news else story.opening(play.chart)}</p>
      if play.revealed is none { <Controls/> } else { <Ending/> }
    </div>
    <tooltips.Tooltips/>
  </main>
}
