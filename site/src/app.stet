import widgets/dialog
import widgets/shortcuts
import widgets/toasts
import widgets/tooltips
import ./board/board { Board }
import ./controls { Controls }
import ./dealer { Chance, Lottery }
import ./ending { Ending }
import ./help { Help }
import ./keys { Order }
import ./loss { LossNotice }
import ./new_crossing { NewCrossing }
import ./picture/layout { Layout }
import ./picture/reader { Nobody, Reader }
import ./play
import ./speaker { Speaker, WebAudio }
import ./story
import ./top_bar { TopBar }

with Lottery = Chance {}, Reader = Nobody {}, Speaker = WebAudio {}

type Popup = new_crossing | help

var popup: Popup? = none
var listener = shortcuts.Listener()

fn obey(order: Order) {
  match order {
    :hitch(horses) => play.hitch(horses)
    :choose_tool(tool) => play.choose_tool(tool)
    :haul => play.haul()
    :mute => speaker.toggle()
    :new_crossing => @popup = :new_crossing
    :help => @popup = :help
  }
}

// A key that's held down would otherwise haul day after day.
fn hear_key(event: KeyEvent) {
  if not event.repeat and @listener.press(event, keys.commands) is some(order) { obey(order) }
}

view Page() {
  <main
    class="game"
    style.--wide-picture-shape="{Layout.wide.width / Layout.wide.height}"
    on.keydown={hear_key(event)}
  >
    <TopBar on.new_crossing={obey(:new_crossing)} on.help={obey(:help)}/>
    <Board/>
    <div
      class="dock"
      class.floating={play.revealed is none}
      class.with-notice={dealer.logbook.loss is not none}
    >
      <LossNotice/>
      <p class="news" role="status">{play.news else story.opening(play.chart)}</p>
      if play.revealed is none {
        <Controls/>
      } else {
        <Ending on.new_crossing={obey(:new_crossing)}/>
      }
    </div>
    if @popup == :new_crossing { <NewCrossing on.close={@popup = none}/> }
    if @popup == :help { <Help on.close={@popup = none}/> }
    <dialog.ConfirmDialog/>
    <toasts.ToastList/>
    <tooltips.Tooltips popup_class="tip"/>
  </main>
}
