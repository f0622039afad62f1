// What takes the place of the controls once the cards have been turned over.
import fields
import extra/data_table
import ./new_crossing
import ./play
import ./rules/review { Margin }
import ./story
import ./words

pub data Row {
  stretch: Int,
  card: Text,
  is_planked: Bool,
  thickness: Int,
  load: Int,
  strain: Int,
  spare: Int,
}

pub Row is fields.Fields

pub view Ending(on.new_crossing) {
  <div class="ending">
    <section class="verdict {play.chart.fate.name}" aria-labelledby="verdict">
      <h2 id="verdict" tabindex="-1" autofocus>{story.headline(play.chart.fate)}</h2>
      <p>{story.epilogue(play.chart, play.margins)}</p>
      <div class="row">
        <button class="primary" on.click={play.start(none, play.crossing.bell)}>
          "Cross another river"
        </button>
        <button on.click={on.new_crossing()}>"Change the bell"</button>
        <button on.click={new_crossing.copy_link()}>"Share this river"</button>
      </div>
      <small class="tally">
        "{play.crossing.bell.title}: {new_crossing.score_in_words(play.crossing.bell).lower_ascii()}"
      </small>
    </section>
    if not play.margins.is_empty() { <Margins/> }
  </div>
}

view Margins() {
  live rows = play.margins.map(margin => Row {
    stretch: margin.spot.stretch + 1,
    card: margin.spot.name(),
    is_planked: margin.is_planked,
    thickness: margin.thickness,
    load: margin.worst.load,
    strain: margin.worst.strain,
    spare: margin.spare,
  })

  live columns = [
    data_table.column("stretch", "Card"),
    data_table.column("thickness", "Thickness", numeric: true),
    data_table.column("load", "Load", numeric: true),
    data_table.column("strain", "Strain", numeric: true),
    data_table.column("spare", "How close it came"),
  ]
  live table = data_table.table(@rows, row => row.card, @columns, default_sort: "stretch")

  <section class="margins">
    <data_table.Table table={@table} label="Each stretch at its worst moment" cards={false}>
      view cell(row, field) {
        match field {
          "stretch" => {
            "{row.card}"
            if row.is_planked { " " <small class="planked">"planked"</small> }
          }
          "spare" => <Gauge row={row}/>
          else => "{@table.cell_text(row, field)}"
        }
      }
    </data_table.Table>
  </section>
}

// The bar is as long as the card is thick, and fills with what the card bore.
view Gauge(row: Row) {
  <div class="gauge {words.closeness(row.spare).name}">
    <span class="bar" aria-hidden="true">
      <i class="ice" style.width="{row.thickness * 4}%"></i>
      <i class="borne" style.width="{(row.load + row.strain) * 4}%"></i>
    </span>
    <span class="amount">{words.spare(row.spare)}</span>
  </div>
}
