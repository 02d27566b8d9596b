// The report's tables of what the repairs cost, and the prices behind them.
import fields
import extra/data_table { column }
import ../notebook
import ../rules/rates { Work }
import ../rules/repairs { Repair }
import ../rules/survey { Plot, PlotId }
import ../wording
import ./done_button { DoneButton }

data RepairRow { number: Int, site: Text, task: Text, reason: Text, when: Text, cost: Int }
RepairRow is fields.Fields

fn repair_row(number: Int, repair: Repair) -> RepairRow {
  RepairRow {
    number,
    site: wording.site(notebook.block, notebook.found, repair),
    task: wording.task(repair),
    reason: wording.reason(notebook.block, notebook.found, repair),
    when: if repair.is_urgent { "Urgent" } else { "At replastering" },
    cost: repair.cost,
  }
}

pub view RepairTable() {
  live listed = notebook.found.repairs
  live rows = List.filled_by(@listed.size, index => repair_row(index, @listed[index]))
  live columns = [
    column("site", "Where", cell_class: "wrap"),
    column("task", "Work", width: 200, cell_class: "wrap"),
    column("when", "When", width: 140),
    column("cost", "Francs", width: 120),
    data_table.actions_column("Done", width: 140),
  ]
  live table = data_table.table(
    @rows,
    row => "{row.number}",
    @columns,
    default_sort: "-when,-cost",
    is_paged: false,
  )

  <section class="all-repairs">
    <h3>"Every repair"</h3>
    <data_table.Table table={@table} label="Every repair" empty="No repairs are recorded.">
      view cell(row, field) {
        match field {
          "site" => <div class="site">{row.site}<small class="muted">{row.reason}</small></div>
          "cost" => "{row.cost.with_commas()}"
          "actions" => if @listed.get(row.number)?.job is some(:wall(id)) {
            <DoneButton key={id} id={id}/>
          }
          else => "{@table.cell_text(row, field)}"
        }
      }
    </data_table.Table>
  </section>
}

data ShareRow { id: PlotId, name: Text, remarks: Text, urgent: Int, total: Int }
ShareRow is fields.Fields

fn share_row(plot: Plot) -> ShareRow {
  ShareRow {
    id: plot.id,
    name: plot.name,
    remarks: plot.remarks,
    urgent: notebook.found.urgent().sum(repair => repair.share_of(plot.id)),
    total: notebook.found.repairs.sum(repair => repair.share_of(plot.id)),
  }
}

pub view ShareTable() {
  live rows = notebook.block.houses().map(plot => share_row(plot))
  live columns = [
    column("name", "Household", width: 200, cell_class: "wrap"),
    column("remarks", "Remarks", sortable: false, cell_class: "wrap"),
    column("urgent", "Urgent", width: 140),
    column("total", "In all", width: 120),
  ]
  live table =
    data_table.table(@rows, row => "{row.id}", @columns, default_sort: "name", is_paged: false)

  <section class="shares">
    <h3>"Each household's share, in francs"</h3>
    <p class="muted">
      "A shared wall is split in half. A courtyard's drain is split among the roofs that feed it."
    </p>
    <data_table.Table table={@table} label="Each household's share">
      view cell(row, field) {
        match field {
          "urgent" => "{row.urgent.with_commas()}"
          "total" => "{row.total.with_commas()}"
          else => "{@table.cell_text(row, field)}"
        }
      }
    </data_table.Table>
  </section>
}

pub view Prices() {
  <section>
    <h3>"Prices"</h3>
    <p class="muted">
      "These are in CFA francs. They start as placeholders, so put in your mason's own."
    </p>
    <div class="prices">
      for work in Work.all {
        price = notebook.block.prices.price(work)
        <div>
          <label>
            "{work.label}, {work.unit}"
            <input
              inputmode="numeric"
              value={price}
              on.change={notebook.change(block => block.prices.chosen[work] = value)}
            />
          </label>
          <p class="printed">"{price}"</p>
        </div>
      }
    </div>
  </section>
}
