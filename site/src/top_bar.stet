import icons { Icon }
import ./play
import ./rules/chart { days_to_thaw }
import ./speaker
import ./words

pub view TopBar(on.new_crossing, on.help) {
  <header>
    <hgroup>
      <h1>"The Bell on the Ice"</h1>
      <p class="crossing">"{play.crossing.bell.title}, river {play.crossing.river}"</p>
    </hgroup>
    <div class="gauges">
      <p class="day">
        <span class="days" aria-hidden="true">
          for day in 1..=days_to_thaw {
            <i class.gone={day < play.day} class.today={day == play.day}></i>
          }
        </span>
        "Day {play.day} of {days_to_thaw}"
      </p>
      <p class="purse"><Icon name={icons.coins}/>{words.coins(play.chart.coins)}</p>
    </div>
    <div class="buttons">
      <button class="ghost" aria-label="How to play" on.click={on.help()}>
        <Icon name={icons.book_open}/><span>"How to play"</span>
      </button>
      <button class="ghost" aria-label="New crossing" on.click={on.new_crossing()}>
        <Icon name={icons.rotate_ccw}/><span>"New crossing"</span>
      </button>
      <button
        class="ghost icon"
        aria-label="Mute"
        aria-pressed={speaker.is_muted}
        on.click={speaker.toggle()}
      >
        <Icon name={if speaker.is_muted { icons.volume_x } else { icons.volume_2 }}/>
      </button>
    </div>
  </header>
}
