import test_tabs { BrowserTab, open_blank_tab, open_tab }
import ../steps { order_line, pass_hours }

with test_tabs

type Swap = reload | undo | redo | start_over

// Everything that swaps the shop for another. Undo and Redo go back past the last press of the
// switch.
fn swap_the_shop(tab: BrowserTab, swap: Swap) {
  match swap {
    :reload => tab.reload()
    :undo => tab.click("Undo")
    :redo => {
      tab.click("Undo")
      tab.click("Redo")
    }
    :start_over => {
      tab.click("Start over")
      tab.click("Go back")
    }
  }
}

test "the driver works just if his switch was last set on, whatever has swapped the shop since" {
  set_time_limit(120s)
  (is_on, swap) = (each(false, true), each(Swap.all))
  tab = open_tab("/")
  expect tab.is_checked("Crane driver")
  if is_on { tab.click("Crane driver") }
  tab.click("Make these 2 moves")
  tab.click("Crane driver")
  swap_the_shop(tab, swap)
  expect tab.is_checked("Crane driver") == is_on
  tab.reload()
  expect tab.is_checked("Crane driver") == is_on

  // Once the crane is free, he'd ship T1.
  if swap is :undo | :start_over { tab.click("Make these 2 moves") }
  pass_hours(tab, 3)
  expect order_line(tab, "T1")[0] == if is_on { "Shipped" } else { "Needs a lift" }
}

test "two tabs have one switch, as they have one shop" {
  (first, second) = (open_tab("/"), open_tab("/"))
  first.click("Crane driver")
  expect not second.is_checked("Crane driver")
}

test "he's on if his saved switch can't be read, and can be switched off though storage is full" {
  tab = open_blank_tab()
  tab.store(:local, "driver", "maybe")
  tab.visit("/")
  expect tab.is_checked("Crane driver")
  tab.set_storage_full(true)
  tab.click("Crane driver")
  tab.click("Make these 2 moves")
  pass_hours(tab, 3)
  expect not tab.is_checked("Crane driver") and order_line(tab, "T1")[0] == "Needs a lift"
}
