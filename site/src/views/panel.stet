// The instruments and the controls, beside the picture.
import widgets/tabs
import ../controls { Plot }
import ../swell { Weather }
import ../world { Readings, Settings }
import ./lesson_bar { LessonText }
import ./roll_plot { RollPlot }
import ./stability { Stability }
import ./wording { to_a_side }

pub view Panel() {
  <aside>
    <h1>"Water on the Car Deck"</h1>
    <LessonText/>
    <Plots/>
    <Conditions settings={controls.settings}/>
    <Tally readings={controls.readings}/>
  </aside>
}

view Plots() {
  <tabs.Tabs
    id="plots"
    class="plots"
    aria-label="Plot"
    items={Plot.all}
    selected={controls.plot}
    on.select={controls.choose_plot(value)}
  >
    view label(plot) { {plot.label} }
  </tabs.Tabs>
  <tabs.Panel id="plots" class="showing-{controls.plot.name}">
    match controls.plot {
      :roll => <RollPlot ship={controls.readings.trace} twin={controls.readings.twin_trace}/>
      :stability => <Stability survey={controls.survey}/>
    }
  </tabs.Panel>
}

view Conditions(settings: Settings) {
  weather = settings.weather

  <section class="conditions" aria-label="Conditions">
    <label class="slider">
      <span>"Swell height"</span>
      <input
        type="range"
        aria-label="Swell height"
        min="0"
        max="5"
        step="0.25"
        value={weather.height}
        on.input={controls.set_weather(Weather { ..weather, height: value })}
      />
      <span class="figure">"{weather.height.to_fixed(2)} m"</span>
    </label>
    <label class="slider">
      <span>"Period"</span>
      <input
        type="range"
        aria-label="Period"
        min="6"
        max="14"
        step="0.25"
        value={weather.period}
        on.input={controls.set_weather(Weather { ..weather, period: value })}
      />
      <span class="figure">"{weather.period.to_fixed(2)} s"</span>
    </label>
    <div class="switches">
      <Switch label="Lashings" is_on={settings.is_lashed} on.flip={controls.set_lashed(value)}/>
      <Switch
        label="Sprinklers"
        is_on={settings.has_sprinklers_on}
        on.flip={controls.set_sprinklers(value)}
      />
      <Switch label="Ride along" is_on={settings.rides_along} on.flip={controls.set_riding(value)}/>
    </div>
  </section>
}

view Switch(label: Str, is_on: Bool, on.flip: Bool) {
  <label>
    <input type="checkbox" role="switch" checked={is_on} on.change={on.flip(checked)}/>{label}
  </label>
}

// The water's ledger, and her balance.
view Tally(readings: Readings) {
  ledger = readings.ledger

  <section aria-label="Loading">
    <dl class="ledger">
      <Figure name="Poured" figure="+{tonnes(ledger.poured)}"/>
      <Figure name="Pumped" figure="−{tonnes(ledger.pumped)}"/>
      <Figure name="Spilled in" figure="+{tonnes(ledger.spilled_in)}"/>
      <Figure name="Spilled out" figure="−{tonnes(ledger.spilled_out)}"/>
    </dl>
    <p class="aboard">
      <span>"Water aboard " <strong>{tonnes(readings.water_tonnes)}</strong></span>
      <button
        class="small"
        disabled={readings.water_tonnes == 0}
        on.click={controls.give(:pump_dry)}
      >
        "Pump dry"
      </button>
    </p>
    <dl class="balance">
      <Figure name="Wagons" figure={tonnes(readings.wagon_tonnes)}/>
      <Figure name="Heel" figure={to_a_side(readings.heel, 1, "°")}/>
      <Figure name="G height" figure="{readings.center.y.to_fixed(2)} m"/>
      <Figure name="G shift" figure={to_a_side(readings.center.x, 2, " m")}/>
    </dl>
    <p class="legend">
      "Her weight pulls down at G, and the sea lifts at B. "
      "The curved arrow is green while they right her, and red while they tip her further."
    </p>
  </section>
}

view Figure(name: Str, figure: Str) {
  <div><dt>{name}</dt><dd>{figure}</dd></div>
}

fn tonnes(count: Int) -> Text { "{count.with_commas()} t" }
