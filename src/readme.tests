// Follows the example in README.md, so change the two together.
import test_tabs { css, open_tab }
import server/scenarios
import ./account { join_by_form, sign_in_by_form }
import ./main { play }
import ./office { portrait }

test "the example goes from an empty office, through a clash, to a grant"
    with scenarios, test_tabs {
  play(() => {
    registrar = open_tab("/")
    sign_in_by_form(registrar, "admin", "a-password")
    for link in ["Register", "Enter existing arms"] { registrar.click(link) }
    expect portrait(registrar) == "Three gold stars on blue"
    registrar.type("Arms of", "Vere")
    registrar.type("Source", "Glover's Roll")
    registrar.click("Add to the register")
    expect registrar.address() == "/register/1"

    ann = open_tab("/", browser: "private")
    join_by_form(ann, "ann")
    ann.click("Number: 4")
    expect ann.is_visible("Too close to 1 other design")
    expect ann.texts(css(".too-close a")) == ["Vere"]
      and ann.texts(css(".tally")) == ["1 difference"]
    expect ann.is_visible("Single changes that would clear it")
    ann.click(css(".singles button", text: "Rose"))
    expect ann.is_visible("Clear of the register")
    ann.click("Apply for these arms")
    ann.type("Arms for", "Ann Lovell")
    ann.click("File application")
    expect ann.is_visible("1st in line")

    for link in ["Applications", "Ann Lovell"] { registrar.click(link) }
    expect registrar.is_visible("Nothing stands in its way")
    for button in ["Approve", "Grant them"] { registrar.click(button) }
    expect registrar.has_text(css(".granted"), "No. 2 in the register")
    expect portrait(registrar) == "Four gold roses on blue"
  })
}
