// The end of a shift: how it went, and all of its receipts.
import fields
import extra/data_table
import ./logbook { Uncounted }
import ./share { ShareButton }
import ./shift { Shift }
import ./station
import ./visit { Receipt }
import ./wording

pub view Summary(shift: Shift) {
  live perfect = shift.receipts.count(receipt => receipt.is_perfect())

  <section class="summary" aria-labelledby="ending">
    // The focus doesn't start on a button, since one Enter too many would skip all of this.
    <header tabindex="-1" autofocus>
      <div>
        <h2 id="ending">
          if shift.is_gridlocked() { "Gridlock!" } else { "Closing time!" }
        </h2>
        <p>
          if shift.is_gridlocked() {
            "The line spilled into the street."
          } else {
            "You kept the line moving all day."
          }
        </p>
      </div>
      <dl>
        <div><dt>"Cars served"</dt><dd>"{shift.receipts.size}"</dd></div>
        <div><dt>"Perfect"</dt><dd>"{@perfect}"</dd></div>
        <div><dt>"Tips"</dt><dd>{wording.dollars(shift.tip_cents())}</dd></div>
        <div><dt>"Your best"</dt><dd>{wording.dollars(station.best_cents)}</dd></div>
      </dl>
    </header>
    if station.why_uncounted is some(why) {
      <p class="uncounted">"This shift doesn't count toward your best, since " {reason(why)}</p>
    }
    <div class="choices">
      <button class="primary" on.click={station.start_next_shift()}>
        if station.is_linked { "Back to my shift" } else { "Next shift" }
      </button>
      <button on.click={station.repeat_shift()}>"Try this one again"</button>
      <ShareButton shift={shift} class="share"/>
    </div>
    <Ledger receipts={shift.receipts}/>
  </section>
}

table reason(why: Uncounted) -> Str {
  :linked              => "it came from a link."
  :not_first_try       => "it wasn't your first try at it."
  :answers_shown_since => "another try at it has shown answers. What you'd earned by then is kept."
}

pub data Row {
  car: Int,
  jobs: Text,
  yours: Text,
  shortest: Text,
  over: Int,
  tip: Int,
  is_coached: Bool,
}

pub Row is fields.Fields

fn row_for(receipt: Receipt) -> Row {
  Row {
    car: receipt.car.place + 1,
    jobs: receipt.car.order.join(", ").upper_ascii(),
    yours: wording.in_capitals(receipt.phrase),
    shortest: wording.in_capitals(receipt.benchmark),
    over: receipt.spare_letters(),
    tip: receipt.tip_cents(),
    is_coached: receipt.is_coached(),
  }
}

view Ledger(receipts: List<Receipt>) {
  live columns = [
    data_table.column("car", "Car"),
    data_table.column("jobs", "Jobs"),
    data_table.column("yours", "Yours"),
    data_table.column("shortest", "Shortest"),
    data_table.column("over", "Letters over", numeric: true),
    data_table.column("tip", "Tip", numeric: true),
  ]
  live rows = receipts.map(receipt => row_for(receipt))
  live table = data_table.table(@rows, row => "{row.car}", @columns)

  <data_table.Table table={@table} label="Receipts" empty="No car was served." class="ledger">
    view cell(row, field) {
      match field {
        "yours" if row.is_coached => {
          "{row.yours} "
          <span class="coached">"coached"</span>
        }
        "tip" => "{wording.dollars(row.tip)}"
        else => "{@table.cell_text(row, field)}"
      }
    }
  </data_table.Table>
  if @table.page_count > 1 { <data_table.Footer table={@table}/> }
}
