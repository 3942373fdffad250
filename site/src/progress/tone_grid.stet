// Two four-by-four tables for one position in the word. Each has a row for the tone that was
// hummed.
import fields
import extra/data_table
import ../parts/curves { Glyph }
import ../rules/attempts { Syllable }
import ../rules/confusions { Context }
import ../rules/scores { percent_of }
import ../rules/tones { Position, Tone }

// A cell with no slips is shaded only lightly, so that the slips stand out.
const clean_share = 25

// `share` is how strongly the cell is shaded, from 0 to 100.
data Cell { text: Text = "·", share: Int = 0, is_slip: Bool = false }

pub view PickGrid(syllables: List<Syllable>, position: Position) {
  <Grid label="What each tone was taken for" column_word="as" class="picks">
    view square(heard, pick) {
      <Shaded cell={pick_cell(syllables, position, heard, pick)}/>
    }
  </Grid>
}

fn pick_cell(syllables: [Syllable], position: Position, heard: Tone, pick: Tone) -> Cell {
  counts = confusions.times_taken_for(syllables, position, heard)
  times = counts[Int(pick)]
  if times == 0 { return Cell {} }
  Cell { text: "{times}", share: percent_of(times, counts.sum()), is_slip: pick != heard }
}

pub view NeighborGrid(syllables: List<Syllable>, position: Position) {
  <Grid
    label="How often it was right beside each tone"
    column_word={position.preposition}
    class="neighbors"
  >
    view square(heard, neighbor) {
      <Shaded cell={neighbor_cell(syllables, Context { position, heard, neighbor })}/>
    }
  </Grid>
}

fn neighbor_cell(syllables: [Syllable], context: Context) -> Cell {
  if context.heard == :dipping and context.neighbor == :dipping { return Cell { text: "as 2–3" } }
  score = confusions.score_in(syllables, context)
  if score.total == 0 { return Cell {} }
  missed = score.total - score.right
  share = if missed == 0 { clean_share } else { percent_of(missed, score.total) }
  Cell { text: score.text(), share, is_slip: missed > 0 }
}

view Shaded(cell: Cell) {
  <span class="cell" class.slip={cell.is_slip} class.blank={cell.share == 0}>
    <i style.opacity="{F64(cell.share) / 250.0}"></i>
    {cell.text}
  </span>
}

data Row { heard: Int }
Row is fields.Fields

view Grid(label: Str, column_word: Str, square: view(Tone, Tone), ...div) {
  live columns = [data_table.column("heard", "Tone", sortable: false, has_data: false)]
    + Tone.all.map(
      tone => data_table.column(tone.name, "{column_word} {tone.number}", has_data: false)
    )
  live table = data_table.table(
    Tone.all.map(tone => Row { heard: Int(tone) }),
    row => "{row.heard}",
    @columns,
    is_paged: false,
  )

  <div class="grid" ...>
    <h3>{label}</h3>
    <data_table.Table table={@table} label={label} cards={false}>
      view cell(row, field) {
        heard = Tone.all[row.heard]
        if Tone.from_name(field) is some(column) {
          square(heard, column)
        } else {
          <span class="row-name">"{heard.number}"<Glyph tone={heard}/></span>
        }
      }
    </data_table.Table>
  </div>
}
