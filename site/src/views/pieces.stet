// A table of every piece of rock that went to the wrong place.
import browser
import icons { Icon }
import extra/data_table
import ../dashboard
import ../rules/misplaced { Misplaced, headings, misplaced_pieces, spreadsheet }
import ../units
import ./focus
import ./sight
import ./swatch { Swatch }

const column_fields: List<Text> = [
  "block", "fate", "tonnes", "grade", "gold", "day", "shift", "excavator", "cost",
]

pub view Pieces() {
  live pieces = misplaced_pieces(
    dashboard.blocks, dashboard.filter, dashboard.day, dashboard.cutoff, dashboard.prices,
  )
  live columns =
    List.filled_by(headings.size, i => data_table.column(column_fields[i], headings[i]))
  live table = data_table.table(
    @pieces,
    piece => piece.id(),
    @columns,
    dashboard.table_query,
    default_sort: "-tonnes",
    on.query: dashboard.set_table_query(value),
  )

  fn download() {
    Files.download(File([spreadsheet(@table.matching_rows())], "misplaced-rock.csv"))
  }

  <section class="panel pieces" aria-label="Misplaced pieces">
    <header>
      <hgroup>
        <h2>"Every piece that went to the wrong place"</h2>
        <p>
          "Press a block's name to find it on the plan."
          <span class="narrow-only">" Scroll sideways for its cost."</span>
        </p>
      </hgroup>
      <button class="small" disabled={@pieces.is_empty()} on.click={download()}>
        <Icon name={icons.download}/> "Download CSV"
      </button>
    </header>
    <data_table.Table
      table={@table}
      label="Misplaced pieces"
      class="pin-first"
      cards={false}
      empty="None of this rock went to the wrong place."
    >
      view cell(piece, field) { <Cell piece={piece} field={field}/> }
    </data_table.Table>
    <data_table.Footer table={@table}/>
  </section>
}

view Cell(piece: Misplaced, field: Str) {
  match field {
    "block" => <button
      class="link"
      data-block={piece.block}
      data-fate={piece.fate.name}
      on.click={show_on_plan(piece)}
    >
      {piece.block}
    </button>
    "fate" => <span class="fate">
      <Swatch class="fate-{piece.fate.name}"/>{piece.fate.label}
    </span>
    "tonnes" => "{piece.tonnes.with_commas()}"
    "grade" => "{units.hundredths(piece.grade.units)}"
    "gold" => "{units.hundredths(piece.gold.units)}"
    "day" => "{piece.day}"
    "shift" => "{piece.shift.label}"
    "cost" => "{piece.cost.with_commas()}"
    else => "{piece.excavator.label}"
  }
}

fn show_on_plan(piece: Misplaced) {
  block = dashboard.blocks.first_where(it => it.place.name() == piece.block) else return
  sight.scroll_to_plan()
  focus.open_inspector(block.place, row: piece)
}
