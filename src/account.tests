import test_tabs { css, open_tab }
import server/scenarios
import ./helpers { clerk, sign_in_by_form, signed_in }
import ./main { play }

test "signing in takes the right password, which its owner can change" with scenarios, test_tabs {
  play(() => {
    (_, tab) = (clerk("ann"), open_tab("/"))
    sign_in_by_form(tab, "ann", "a-wrong-one")
    expect tab.is_visible("Those details don't match an account.")
    sign_in_by_form(tab, "ann", "a-password")
    tab.visit("/account")
    tab.type("Current password", "a-password")
    tab.type("New password", "another-password")
    tab.click("Change password")
    expect tab.is_visible("Your password has been changed.")
  })
}

test "the first manager replaces the name that the server gave her" with scenarios, test_tabs {
  play(() => {
    tab = signed_in("manager").open_tab("/account")
    tab.type("Your name", "Margit")
    tab.click("Change name")
    expect tab.has_text(css(".me"), "Margit")
  })
}
