import test_tabs { open_tab }
import server/scenarios
import ./account { joined }
import ./main { play }

with scenarios, test_tabs

test "a new station's catalog is empty, and a visitor only gets the sign-in form" {
  play(() => {
    expect joined("ann").open_tab("/").is_visible("The cupboard is empty so far.")
    expect open_tab("/", browser: "stranger").is_visible("Sign in")
  })
}
