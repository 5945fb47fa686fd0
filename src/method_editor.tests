// What the keyboard does in the method editor.
import test_tabs { BrowserTab, css }
import server/scenarios { TestClient }
import ./main { play }
import ./methods
import ./helpers/mailbox { mail_count, run_round }
import ./helpers/participant { standing_of }
import ./helpers/portals { open_common_portal }

with scenarios, test_tabs

const picker = "Add an existing step"
const puzzle = "Solve the picture puzzle"
const open_link = "Open the link that we email you"

fn edit_email_method(team: TestClient) -> BrowserTab {
  tab = team.open_tab("/methods")
  tab.click("Edit Link by email")
  tab
}

fn chosen_steps(tab: BrowserTab) -> List<Text> { tab.texts(css(".chosen-step strong")) }

fn saved_email_steps(team: TestClient) -> List<Text> {
  team.send(Server.methods.list())[0].method.steps.map(step => Text(step.text))
}

test "Enter on text that matches no step leaves it in the field, and saves nothing" {
  play(() => {
    portal = open_common_portal()
    tab = edit_email_method(portal.team)
    tab.click("Remove {puzzle}")
    tab.type(picker, "Answer the audio puzzle")
    tab.press("enter")

    expect saved_email_steps(portal.team) == [puzzle, open_link]
    expect tab.value(picker) == "Answer the audio puzzle" and chosen_steps(tab) == [open_link]
    expect standing_of(portal.di) == :stuck and mail_count(run_round(portal.team)) == 0
  })
}

test "a second Enter after adding a step does nothing, and Enter on “Save method” saves" {
  play(() => {
    team = open_common_portal().team
    tab = edit_email_method(team)
    tab.type(picker, "Enter your password")
    tab.press("enter")
    tab.press("enter")
    expect saved_email_steps(team) == [puzzle, open_link]
    expect chosen_steps(tab) == [puzzle, open_link, "Enter your password"]

    tab.press_in("Save method", "enter")
    expect saved_email_steps(team) == [puzzle, open_link, "Enter your password"]
  })
}

const enters: List<Text> = ["enter", "shift+enter", "ctrl+enter", "alt+enter"]
const list_keys: List<Text> = ["down", "up", "escape"]

test "no key in the step picker saves or leaves, and Enter adds just the highlighted step" {
  set_time_limit(2m)
  is_new = each(false, true)
  search = each("", "password", "code", "Answer the audio puzzle")
  play(() => {
    team = open_common_portal().team
    tab = if is_new { team.open_tab("/methods/new") } else { edit_email_method(team) }
    tab.type("Name", "Half edited")
    (address, saved) = (tab.address(), team.send(Server.methods.list()))
    for first in list_keys + enters {
      tab.type(picker, search)
      for key in [copy first] + enters {
        (typed, chosen) = (tab.value(picker), chosen_steps(tab))
        highlighted = tab.texts(css("[role=option][aria-selected=true]"))
        tab.press(key)
        expect team.send(Server.methods.list()) == saved and tab.address() == address
        if key == "enter" { expect chosen_steps(tab) == chosen + highlighted }
        if highlighted.is_empty() {
          expect chosen_steps(tab) == chosen and tab.value(picker) == typed
        }
      }

      // The next search then finds them again.
      for text in chosen_steps(tab) { tab.click("Remove {text}") }
    }
  })
}
