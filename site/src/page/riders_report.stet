// The sheet that has all of the answers' figures, side by side.
import fields
import extra/data_table
import widgets/dialog
import ../city/areas { Area }
import ../service/ledger { Times }
import ../service/question { Scheme }
import ../service/report { Report, Share }
import ./answer
import ./planner
import ./search
import ./wording

data Line {
  title: Text,
  requests: Text = "",
  solo: Text,
  shared: Text,
  meeting: Text,
  is_total: Bool = false,
}

Line is fields.Fields

var is_open = false

// An answer's column is blank while it's being searched.
fn line(title: Str, figure: fn(Report) -> Text) -> Line {
  cells = Scheme.all.map(scheme => search.progress(scheme).report.map(it => figure(it)) else "…")
  Line { title, solo: cells[0], shared: cells[1], meeting: cells[2] }
}

// Every fleet gets the same requests, so any report that has come can say how many.
fn share_line(title: Str, share_in: fn(Report) -> Share) -> Line {
  shares = Scheme.all.filter_map(scheme => search.progress(scheme).report.map(it => share_in(it)))
  requests = shares.first()?.asked.with_commas() else "…"
  Line { ..line(title, it => wording.share(share_in(it))), requests }
}

fn time_line(title: Str, seconds_in: fn(Times) -> Int) -> Line {
  line(title, it => wording.minutes(it.mean_tenths(seconds_in(it.times))))
}

fn lines() -> List<Line> {
  fleets = Scheme.all.map(scheme => answer.fleet(scheme))
  [Line { title: "Fewest vans", solo: fleets[0], shared: fleets[1], meeting: fleets[2] }]
    + Area.all.map(area => share_line(area.title(), it => it.share(area)))
    + [
      Line { ..share_line("Whole city", it => it.whole_city()), is_total: true },
      time_line("Walking", times => times.walking),
      time_line("Waiting", times => times.waiting),
      time_line("Riding", times => times.riding),
      Line { ..time_line("Door to door", times => times.door_to_door()), is_total: true },
    ]
}

pub view RidersReport() {
  <button class="small" on.click={@is_open = true}>"Riders' report"</button>
  if @is_open {
    <dialog.Dialog aria-label="Riders' report" class="report" on.close={@is_open = false}>
      <h2 tabindex="-1" autofocus>"Riders' report"</h2>
      <p>"{wording.heading(planner.floor)}."</p>
      <p>"A shared van has {wording.seats(planner.seats)}, and a solo taxi has 1."</p>
      <ReportTable/>
      for scheme in Scheme.all {
        if answer.fewest(scheme) is none and search.progress(scheme).report is some(report) {
          <p class="caveat">
            "{scheme.title}: no fleet passes, so these are the figures of {report.fleet_size} vans."
          </p>
        }
      }
      <p>
        "Each area has the requests that were accepted, and their share, rounded down. "
        "Times are the accepted riders' means, in minutes, and each is rounded by itself."
      </p>
      <button class="primary" on.click={@is_open = false}>"Back to the city"</button>
    </dialog.Dialog>
  }
}

view ReportTable() {
  // The lines are of several kinds, so there's no sense in sorting them.
  live columns = [
    data_table.column("title", "Figure", sortable: false),
    data_table.column("requests", "Requests", sortable: false, numeric: true),
  ]
    + Scheme.all.map(
      scheme => data_table.column(scheme.name, scheme.title, sortable: false, numeric: true)
    )
  live table = data_table.table(lines(), line => line.title, @columns)

  <data_table.Table table={@table} label="The three answers' figures" cards={false}>
    view cell(record, field) {
      <span class.total={record.is_total}>{@table.cell_text(record, field)}</span>
    }
  </data_table.Table>
}
