// The links that lead from one screen to another.
import test_tabs { BrowserTab, css }
import server/scenarios
import ./main { play }
import ./methods
import ./helpers/participant { headline }
import ./helpers/portals { open_common_portal }
import ./helpers/team { case_named }

with scenarios, test_tabs

// Presses Tab until the focus gets there.
fn tab_to(tab: BrowserTab, target: Str) {
  for _ in 0..20 {
    if tab.is_focused(target) { return }
    tab.press("tab")
  }

  expect tab.is_focused(target)
}

test "“My plan” opens the plan, by mouse or keyboard, and is then the current link" {
  (opener, by_mouse) = (each("My answers", "di, your account"), each(true, false))
  play(() => {
    tab = open_common_portal().di.open_tab("/")
    tab.click(opener)
    expect tab.attribute("My plan", "aria-current") is none
    if by_mouse {
      tab.click("My plan")
    } else {
      tab.reload()
      tab_to(tab, "My plan")
      tab.press("enter")
    }

    expect headline(tab) == "No method suits you yet"
    expect tab.texts(css("nav [aria-current=page]")) == ["My plan"]
  })
}

// A link that's added to the navigation has to be listed here, with its screen's title.
table title_of(label: Str) -> Str? {
  "My plan"      => "My plan"
  "My answers"   => "What can you do?"
  "Overview"     => "Overview"
  "Participants" => "Participants"
  "Extensions"   => "Extensions"
  "Barriers"     => "Barriers"
  "Methods"      => "Methods"
  "Steps"        => "Steps"
  "Abilities"    => "Abilities"
  "Accounts"     => "Accounts"
  else           => none
}

fn try_every_link(tab: BrowserTab, address: Str, by_mouse: Bool) {
  tab.visit(address)
  expect tab.count(css("a:not([href])")) == 0 and tab.count(css("nav a")) >= 2
  for nav in ["header nav", "main nav"] {
    for label in tab.texts(css("{nav} a")) {
      link = css("{nav} a", text: label)
      tab.visit(address)
      if by_mouse {
        tab.click(link)
      } else {
        tab_to(tab, link)
        tab.press("enter")
      }

      expect tab.title() == title_of(label)
      expect tab.texts(css("{nav} [aria-current=page]")) == [label]
    }
  }
}

test "every link in a participant's navigation opens its screen, from each screen" {
  (address, by_mouse) = (each("/", "/answers", "/account"), each(true, false))
  play(() => try_every_link(open_common_portal().di.open_tab("/"), address, by_mouse))
}

test "every link in the team's navigation opens its screen, from each screen" {
  set_time_limit(5m)
  by_mouse = each(true, false)
  play(() => {
    team = open_common_portal().team
    addresses: List<Text> = [
      "/overview",
      "/participants",
      "/participants/{case_named(team, "di").id}",
      "/extensions",
      "/barriers",
      "/methods",
      "/methods/new",
      "/methods/{team.send(Server.methods.list())[0].method.id}/edit",
      "/steps",
      "/abilities",
      "/people",
      "/account",
    ]

    tab = team.open_tab("/")
    for address in addresses { try_every_link(tab, address, by_mouse) }
  })
}
