// The links that lead from one screen to another.
import test_tabs { BrowserTab, css }
import server/scenarios
import ./common_methods { open_common_portal }
import ./main { play }
import ./plan { headline }

with scenarios, test_tabs

// Presses Tab until the focus gets there.
fn tab_to(tab: BrowserTab, target: Str) {
  for _ in 0..20 {
    if tab.is_focused(target) { return }
    tab.press("tab")
  }

  expect tab.is_focused(target)
}

test "“My plan” opens the plan, by mouse or keyboard, and is then the current link" {
  (opener, by_mouse) = (each("My answers", "di, your account"), each(true, false))
  play(() => {
    tab = open_common_portal().di.open_tab("/")
    tab.click(opener)
    expect tab.attribute("My plan", "aria-current") is none
    if by_mouse {
      tab.click("My plan")
    } else {
      tab.reload()
      tab_to(tab, "My plan")
      tab.press("enter")
    }

    expect headline(tab) == "No method suits you yet"
    expect tab.texts(css("nav [aria-current=page]")) == ["My plan"]
  })
}
