// The example in README.md, press by press. Change the two together.
import test_tabs { css, open_tab }
import server/scenarios { wait }
import ./main { play }
import ./helpers/accounts { join_by_form, signed_in }
import ./helpers/participant { headline, suggested }

with scenarios, test_tabs

test "the example in README.md goes as it says" {
  play(() => {
    team = signed_in("admin")
    office = team.open_tab("/")
    office.click("Set the cutoff")
    office.type("The old method's name", "Grid card")
    office.type("The last day that it works", "2027-05-01")
    office.click("Save")
    office.click("Methods")
    office.click("Start from five common methods")
    for name in office.texts(css(".method h2")) { office.click("Offer {name}") }

    ann = open_tab("/", browser: "private")
    join_by_form(ann, "ann")
    ann.click("Tick what you can do")
    for wording in ["Read text in a picture", "Open my own email"] {
      ann.click(css(".choice", showing: wording))
    }

    ann.click("Save and see my methods")
    expect headline(ann) == "1 method suits you" and suggested(ann) == ["Link by email"]
    ann.click("I got stuck: Link by email")
    ann.click(css(".choice", text: "Solve the picture puzzle"))
    ann.type("What happened? (optional)", "Too blurry")
    ann.click("Tell the team")
    expect headline(ann) == "No method suits you yet"

    office.click("Barriers")
    expect office.texts(css(".barrier strong, .barrier .count, .payoff"))[..3] == [
      "Solve the picture puzzle",
      "Blocks 1 of 1",
      "Mending just this gives 1 more person a way in.",
    ]
    expect office.is_visible("ann: “Too blurry”")

    office.click("Extensions")
    expect office.texts(css("#needing tbody .status")) == ["No method suits them"]
    office.click("Select ann")
    office.click("Extend those ticked")
    office.type("Their new last day", "2027-06-01")
    office.click("Grant")
    expect office.texts(css("h2")) == ["Need an extension (0)", "Granted (1)"]
    expect team.get("/extensions.csv").contains(`"ann","ann@example.com","2027-06-01"`)

    wait(5s)
    ann.click("Try again: Solve the picture puzzle")
    ann.click("It worked: Link by email")
    ann.click("Yes, I got in")
    office.click("Overview")
    expect office.is_visible("1 of 1 participant has moved")
  })
}
