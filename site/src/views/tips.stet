// The page's tooltips. The widget reads a tip only as it opens, so it's started afresh whenever the
// tip on show is no longer the one that its element has.
import browser
import widgets/tooltips

pub view Tips() {
  var restarts = 0

  task close_old_tip {
    MutationObserver(_ => if is_tip_old() { @restarts += 1 })
      .observe(document, subtree: true, attribute_filter: ["data-tip"])
  }

  <tooltips.Tooltips key={@restarts}/>
}

fn is_tip_old() -> Bool {
  shown = document.query_selector("[role=tooltip]") else return false
  shown.text_content != document.query_selector("[data-tip]:hover")?.get_attribute("data-tip")
}
