// The dialog that lists the finished trials.
import fields
import icons { Icon }
import extra/data_table
import widgets/dialog
import ./book { Entry }
import ./commands
import ./ledger { percent_in_shade }
import ./notes
import ./outcome { Outcome, PenNumber, round_count }
import ./props { Props }
import ./setup { Setup, pen_count }
import ./trials
import ./wording

pub view Notebook() {
  <dialog.Dialog class="notebook" aria-label="Notebook of trials" on.close={notes.close()}>
    <header>
      <h2 tabindex="-1" autofocus>"Notebook"</h2>
      <button class="primary" on.click={notes.close()}>"Back to the pond"</button>
    </header>
    <p class="muted luck">"Luck alone can move a share by 10 points."</p>
    if notes.could_not_read {
      <p class="alert warning" role="alert">
        "The notebook couldn't read its saved entries, so it has started afresh."
      </p>
    }
    if notes.could_not_save {
      <p class="alert warning" role="alert">
        "The notebook couldn't save its entries. Its latest changes will be lost when you leave or reload."
      </p>
    }
    <div class="entries" tabindex="-1">
      for entry in notes.entries { <EntryCard entry={entry}/> }
    </div>
    <p class="muted">
      if notes.entries.is_empty() {
        "No trials yet. Arrange the pond, and press Run a trial."
      } else {
        "The same setup always gives the same counts. The latest {book.most_entries} trials are kept."
      }
    </p>
  </dialog.Dialog>
}

view EntryCard(entry: Entry) {
  <article>
    <SetupMap setup={entry.outcome.setup}/>
    <div class="summary">
      <h3>"Trial {entry.number}"</h3>
      <p>
        if entry.outcome.setup.has_trees { "Trees on. " } else { "Trees off. " }
        "On average, shade covered {wording.percent(percent_in_shade(entry.outcome.floor()))} of the floor."
      </p>
    </div>
    <div class="actions">
      <button disabled={trials.is_running} on.click={commands.run_trial_of(entry.outcome.setup)}>
        <Icon name={icons.repeat}/>
        "Run again"
      </button>
      // `disabled` would take the focus from someone who had reached it by Tab.
      <button
        class="ghost"
        aria-label="Delete trial {entry.number}"
        aria-disabled={not notes.can_delete}
        on.click={notes.delete(entry.number)}
      >
        <Icon name={icons.trash_2}/>
        "Delete"
      </button>
    </div>
    <Results entry={entry}/>
  </article>
}

// One pen from above, in the shape that it had.
view SetupMap(setup: Setup) {
  live size = setup.shape.trial_pen_size()

  <svg
    class="map"
    viewBox="0 0 {@size.x} {@size.y}"
    role="img"
    aria-label="A map of the lens and the lily pads"
  >
    <svg width={@size.x} height={@size.y}>
      <rect width="100%" height="100%" rx="3"/>
      for id in 0..=props.lens {
        disc = Props.resting_at(setup.places, setup.pad_sizes).disc(id, @size)
        <circle
          class.lens={id == props.lens}
          cx={disc.center.x}
          cy={disc.center.y}
          r={disc.radius}
        />
      }
    </svg>
  </svg>
}

data PenRow { pen: PenNumber, fish: Text, shaded: Text, exposed: Text, share: Text, wins: Text }
PenRow is fields.Fields

fn row_of(outcome: Outcome, pen: PenNumber) -> PenRow {
  total = outcome.total(pen)
  PenRow {
    pen,
    fish: wording.name_of(outcome.setup.companies[pen]),
    shaded: total.shade.with_commas(),
    exposed: total.exposure.with_commas(),
    share: wording.percent(percent_in_shade(total)),
    wins: "{outcome.wins(pen)} of {round_count}",
  }
}

view Results(entry: Entry) {
  live columns = [
    data_table.column("fish", "Fish", sortable: false),
    data_table.column("shaded", "Shaded", sortable: false, numeric: true, cell_class: "shaded"),
    data_table.column("exposed", "Exposed", sortable: false, numeric: true, cell_class: "exposed"),
    data_table.column("share", "In shade", sortable: false, numeric: true, cell_class: "overall"),
    data_table.column(
      "rounds",
      "Each round",
      sortable: false,
      cell_class: "rounds",
      has_data: false,
    ),
    data_table.column("wins", "Rounds won", sortable: false, numeric: true, cell_class: "wins"),
  ]
  live rows = List.filled_by(pen_count, pen => row_of(entry.outcome, pen))
  live table = data_table.table(@rows, row => "{row.pen}", @columns)

  <data_table.Table table={@table} label="The pens of trial {entry.number}" class="results">
    view cell(row, field) {
      match field {
        "rounds" => <Marks outcome={entry.outcome} pen={row.pen}/>
        else => "{@table.cell_text(row, field)}"
      }
    }
  </data_table.Table>
}

// Each round's mark is a little lower than the last, so that equal shares don't hide one another.
view Marks(outcome: Outcome, pen: PenNumber) {
  live shares = outcome.rounds.filter_map(round => percent_in_shade(round.pens[pen]))
  live words = @shares.map(share => wording.percent(share)).join(", ")

  <div class="marks" role="img" aria-label="The rounds' shares: {@words}">
    <span>"0"</span>
    <svg>
      <rect width="100%" height="100%"/>
      <line x1="50%" x2="50%" y1="0" y2="100%"/>
      for round, share in @shares key round {
        <circle cx="{share}%" cy="{18 + round * 16}%" r="3.5">
          <title>"Round {round + 1}: {share}%"</title>
        </circle>
      }
    </svg>
    <span>"100%"</span>
  </div>
}
