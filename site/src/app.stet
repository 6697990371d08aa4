// A dashboard that compares a mine's planned digging lines with the surveyed ones.
import ./dashboard
import ./views/bridge { Bridge }
import ./views/charts { Charts }
import ./views/crews { Crews }
import ./views/cutoff { CutoffChart }
import ./views/flow { Flow }
import ./views/masthead { Masthead }
import ./views/pieces { Pieces }
import ./views/plan { Plan }
import ./views/sign_off { SignOff }
import ./views/summary { Summary }
import ./views/timeline { Timeline }
import ./views/tips { Tips }

view Page() {
  <div class="page" on.keydown.escape={dashboard.stop_inspecting()}>
    <Masthead/>
    <main>
      <Summary/>
      <div class="workbench">
        <Plan/>
        <div class="controls"><CutoffChart/><Charts/></div>
      </div>
      <div class="workbench"><Bridge/><Flow/></div>
      <div class="workbench roomy"><Crews/><SignOff/></div>
      <Pieces/>
    </main>
    <Tips/>
  </div>
}
