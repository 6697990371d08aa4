// The top of the page: its title, the filters that are on, the day and the guide's button.
import icons { Icon }
import ../dashboard
import ../rules/filter { Chart, Filter }
import ./guide { GuideButton }
import ./timeline { Timeline }

pub view Masthead() {
  <header class="masthead">
    <div class="subject">
      <h1><Icon name={icons.pickaxe}/>"Ore Sent to Waste"</h1>
      <ActiveFilters/>
    </div>
    <Timeline/>
    <GuideButton/>
  </header>
}

// Each filter that's on has a button to let it go.
view ActiveFilters() {
  <div class="active-filters">
    for chart in Chart.all {
      for group in chart.groups() if dashboard.filter.has(group) key group.label() {
        <button
          class="small"
          aria-label="Stop filtering by {group.label()}"
          on.click={dashboard.set_filter(dashboard.filter.without(chart))}
        >
          {group.label()} <Icon name={icons.x}/>
        </button>
      }
    }
    if dashboard.filter == Filter {} {
      <p>"Planned against dug, in a made-up gold mine"</p>
    } else {
      <button class="small ghost" on.click={dashboard.set_filter(Filter {})}>
        "Clear filters"
      </button>
    }
  </div>
}
