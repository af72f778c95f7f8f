// Her stability: her curve, and the figures that a designer would judge her by.
import fields
import icons { Icon }
import extra/data_table
import ../controls { Survey }
import ../stability/curve { Curve, Side, widest_heel }
import ../stability/figures
import ./lever_plot { LeverPlot }
import ./terms { Explained, Term, unknown }
import ./wording { meters, to_a_side }

pub view Stability(survey: Survey) {
  <div class="stability">
    match survey {
      :capsized => <p class="no-curve">
        "She has capsized, and has no curve until she's salvaged."
      </p>
      :failed => <p class="no-curve">"The page couldn't load the part that works out her curve."</p>
      else => {
        <LeverPlot levers={survey.curve()}/>
        <Figures levers={survey.curve()}/>
      }
    }
  </div>
}

view Figures(levers: Curve?) {
  // The loss is the difference of the two as they're shown, so that the three add up.
  gm = levers.map(found => figures.gm(found).round_to(2))
  solid_gm = levers.map(found => figures.solid_gm(found).round_to(2))
  lost = gm.map(free => (solid_gm else free) - free)

  <dl class="overall">
    <Entry term={:gm}>
      if gm is some(height) and height < 0.0 {
        <dd><Danger figure={meters(height)}/></dd>
      } else {
        <dd>{gm.map(meters) else unknown}</dd>
      }
    </Entry>
    <Entry term={:solid_gm}><dd>{solid_gm.map(meters) else unknown}</dd></Entry>
    <Entry term={:lost} class="whole"><dd>{lost.map(meters) else unknown}</dd></Entry>
    <Entry term={:rests} class="whole">
      match levers.map(rests_of) {
        none => <dd>{unknown}</dd>
        some([]) => <dd class="peril">"She can't stay up"</dd>
        some(rests) => <dd><Rests rests={rests}/></dd>
      }
    </Entry>
  </dl>
  <Sides levers={levers}/>
}

data Rest { heel: F64, is_flooding: Bool }

fn Rest.text(self) -> Text {
  to_a_side(@heel, 1, "°") + (if @is_flooding { " (flooding)" } else { "" })
}

// Each is judged by its heel as it's shown, so that it agrees with "Sea comes in".
fn rests_of(levers: Curve) -> List<Rest> {
  figures.rests(levers)
    .map(heel => Rest { heel, is_flooding: figures.is_flooding(levers, heel.round_to(1)) })
}

view Rests(rests: [Rest]) {
  for i, rest in rests key i {
    if i > 0 { ", " }
    if rest.is_flooding { <Danger figure={rest.text()}/> } else { <span>{rest.text()}</span> }
  }
}

view Danger(figure: Str) {
  <span class="peril">
    <Icon name={icons.triangle_alert}/><span class="sr-only">"Danger: "</span>{figure}
  </span>
}

view Entry(term: Term, children: view(), ...div) {
  <div ...><dt><Explained term={term}/></dt>children()</div>
}

data SideRow { term: Term, port: Text, starboard: Text }
SideRow is fields.Fields

fn row_for(term: Term, levers: Curve?, text_of: fn(Curve, Side) -> Text) -> SideRow {
  found = levers else return SideRow { term, port: unknown, starboard: unknown }
  SideRow { term, port: text_of(found, :port), starboard: text_of(found, :starboard) }
}

view Sides(levers: Curve?) {
  live rows: List<SideRow> = [
    row_for(:greatest, levers, greatest_text),
    row_for(:vanishes, levers, vanishing_text),
    row_for(:sea, levers, sea_text),
  ]

  live columns = [("term", "Heeled to"), ("port", "Port"), ("starboard", "Starboard")].map(
    ((field, label)) => data_table.column(field, label, sortable: false)
  )
  live table = data_table.table(@rows, row => row.term.name, @columns)

  <data_table.Table table={@table} label="Her stability on each side" class="sides" cards={false}>
    view cell(row, field) {
      if field == "term" { <Explained term={row.term}/> } else { {@table.cell_text(row, field)} }
    }
  </data_table.Table>
}

fn greatest_text(levers: Curve, side: Side) -> Text {
  greatest = figures.greatest(levers, side) else return "none"
  "{meters(greatest.lever)} at {greatest.degrees}°"
}

fn vanishing_text(levers: Curve, side: Side) -> Text {
  match figures.vanishing(levers, side) {
    some(:at(degrees)) => "{degrees}°"
    some(:beyond_the_curve) => "over {widest_heel}°"
    none => "none"
  }
}

fn sea_text(levers: Curve, side: Side) -> Text {
  degrees = figures.sea_comes_in(levers, side) else return "none"
  "{degrees}°"
}
