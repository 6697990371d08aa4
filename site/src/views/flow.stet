// Where every dug tonne went.
import ../dashboard
import ../drawing/ribbons { End, gap, height_of, ribbon_path, thickness, width }
import ../rules/ledger { Ledger }
import ../rules/parcel { Fate, mistakes }
import ../units
import ./swatch { Swatch }

// The room on each side for an end's label.
const margin = 100.0
const post_width = 6.0

// The mistakes come last, so that they're drawn on top.
const layers: List<Fate> =
  [Fate.ore_milled, Fate.ore_rescued, Fate.waste_avoided, Fate.waste_dumped] + mistakes

pub view Flow() {
  live accounts = dashboard.accounts

  <section class="panel flow-chart" aria-label="Flow of rock">
    <header>
      <hgroup>
        <h2>"Where every tonne went"</h2>
        <p>
          "{units.tonnes(@accounts.dug().tonnes)} dug, with {units.gold(@accounts.dug().gold)} of gold in it."
        </p>
      </hgroup>
    </header>
    <svg viewBox="{-margin} -16 {width + 2.0 * margin} {thickness + gap + 32.0}">
      for fate in layers {
        <path
          class="ribbon fate-{fate.name}"
          d={ribbon_path(fate, @accounts)}
          stroke-width={height_of(@accounts.of(fate), @accounts).round_to(2)}
          data-tip={caption(fate, @accounts)}
        />
      }
      if @accounts.dug().tonnes == 0 {
        <text class="nothing" x={width / 2.0} y={thickness / 2.0}>
          "None of this rock has been dug yet."
        </text>
      } else {
        for end in End.all { <Post end={end} ledger={@accounts}/> }
      }
    </svg>
    <p class="key in-ground">
      <Swatch class="fate-not_dug"/>
      <span>{in_ground(@accounts)}</span>
    </p>
    <details>
      <summary>"Each ribbon's tonnes"</summary>
      <ul class="key">
        for fate in layers {
          <li><Swatch class="fate-{fate.name}"/>{caption(fate, @accounts)}</li>
        }
      </ul>
    </details>
  </section>
}

fn caption(fate: Fate, accounts: Ledger) -> Text {
  "{fate.label}: {units.tonnes(accounts.of(fate).tonnes)}"
}

view Post(end: End, ledger: Ledger) {
  live rock = end.rock(ledger)
  live height = height_of(@rock, ledger)

  <g
    class="end end-{end.name}"
    transform="translate({if end.is_source { -post_width } else { width }} {end.top(ledger).round_to(2)})"
  >
    <rect width={post_width} height={@height.round_to(2)}/>
    <g
      class.source={end.is_source}
      transform="translate({if end.is_source { -8.0 } else { post_width + 8.0 }} {@height / 2.0})"
    >
      <text class="name" y="-2">"{end.label}"</text>
      <text y="13">{units.tonnes(@rock.tonnes)}</text>
      <text y="27">{units.grade(@rock.grade())}</text>
    </g>
  </g>
}

fn in_ground(accounts: Ledger) -> Text {
  if accounts.not_dug.tonnes == 0 { return "Nothing here is still in the ground." }
  "{units.tonnes(accounts.not_dug.tonnes)} is still in the ground, and none of that counts as lost."
}
