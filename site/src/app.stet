import widgets/tooltips
import ./board { Board }
import ./controls { Controls }
import ./play
import ./story
import ./top_bar { TopBar }

view Page() {
  <main class="game">
    <TopBar/>
    <Board/>
    <div class="dock">
      <p class="news" role="status">{play.news else story.opening(play.chart)}</p>
      <Controls/>
    </div>
    <tooltips.Tooltips/>
  </main>
}
