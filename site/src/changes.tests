// What a conversation says that it changed.
import test_tabs
import ./playing { ask_about, changes_told, open_after }

with test_tabs

test "a conversation says what it defeated and rescued, and which way the vane went" {
  tab = open_after([:good_wage])
  ask_about(tab, :irene_helps)
  expect tab.is_visible("On the roof, the swallow swings toward the sea.")
  tab.click("Walk on")
  ask_about(tab, :irene_moving)
  expect changes_told(tab) == [
    "new irene is moving inland",
    "defeated irene can look in on him",
    "rescued papa needs me here",
  ]
  expect tab.is_visible("On the roof, the swallow swings toward the town.")
}

test "a conversation that closes a circle says what it has put in doubt" {
  tab = open_after([:closing, :good_wage])
  ask_about(tab, :reprieve)
  expect changes_told(tab) == [
    "new the minister will keep it open",
    "in doubt the minister will keep it open",
    "in doubt the observatory is closing",
    "in doubt this could be my life’s work",
    "in doubt i could send money home",
  ]
  expect tab.is_visible("On the roof, the swallow holds its course.")
}

test "a reason that's defeated as soon as she hears it says so" {
  tab = open_after([:hands_fine, :tremor, :in_love, :tablets, :good_wage, :see_the_world])
  ask_about(tab, :tablets_dear)
  expect changes_told(tab)
    == ["new we could never afford them", "defeated we could never afford them"]
}
