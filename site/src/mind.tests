import test_tabs { css }
import ./layout
import ./playing { ask_about, cards, listed, open_after, signs }
import ./sample_weeks { wage_lost }

test "her father needs her, unless the neighbor can help, unless the neighbor is moving" {
  var held: List<Reason> = [:papa_needs_me, :real_work]
  expect Mind(held).lean() == 0 and Mind(held).decision() == :stay
  held.push(:irene_helps)
  expect Mind(held).lean() == 3 and Mind(held).decision() == :go
  held.push(:irene_moving)
  expect Mind(held).lean() == 0 and Mind(held).decision() == :stay
  held.push(:courting)
  expect Mind(held).lean() == 3 and Mind(held).decision() == :go
}

test "motives pull by their weight, and not by their number" {
  mind = Mind([:papa_needs_me, :boats_need_me, :good_wage, :see_the_world])
  expect (mind.pull(:stay), mind.pull(:go), mind.decision()) == (4, 3, :stay)
}

test "a circle of gossip leaves her love in doubt until she asks Rui, and is never resolved" {
  gossip: List<Reason> = [:in_love, :engaged, :bia_wrong, :lobo_jilted, :irene_muddled]
  expect gossip.all(it => Mind(gossip).status(it) == :in_doubt)
  expect Mind(gossip).pull(:stay) == 0

  asked = Mind(gossip + [:nobody_else])
  expect asked.pull(:stay) == 2 and asked.status(:bia_wrong) == :in_doubt
}

test "the wage overseas would pay for her father's tablets" {
  illness: List<Reason> = [:papa_needs_me, :hands_fine, :tremor, :tablets, :tablets_dear]
  expect Mind(illness).stands(:papa_needs_me)
  expect Mind(illness + [:good_wage]).status(:papa_needs_me) == :defeated
  expect Mind(illness + [:good_wage, :high_rent]).stands(:papa_needs_me)
}

test "the paper and the minister leave the job in doubt, until she has it in writing" {
  rumors: List<Reason> = [:real_work, :closing, :reprieve]
  expect Mind(rumors).status(:real_work) == :in_doubt
  expect Mind(rumors + [:minister_gone]).status(:real_work) == :defeated
  expect Mind(rumors + [:minister_gone, :signed]).stands(:real_work)
}

test "the closing takes the wage and the work, but she may still go to see the world" {
  mind = Mind([:real_work, :good_wage, :see_the_world, :closing])
  expect mind.status(:good_wage) == :defeated and mind.status(:real_work) == :defeated
  expect (mind.pull(:go), mind.decision()) == (2, :go)
}

test "the closing objects to the wage as it does to the work, until it's all signed"
    with test_tabs {
  tab = open_after([:good_wage, :irene_helps, :closing])
  expect signs(tab) == ["stay 0", "go 0"]
  expect tab.count(css(".objection.standing [d='{layout.thread(:closing, :good_wage).path()}']"))
    == 1
  tab.click("I could send money home: defeated")
  expect listed(tab, "Objections to it") == ["standing the observatory is closing"]
  tab.click(css("dialog .mention"))
  expect listed(tab, "It objects to")
    == ["defeated this could be my life’s work", "defeated i could send money home"]
  tab.click("Close")

  ask_about(tab, :reprieve)
  expect signs(tab) == ["stay 0", "go 0"]
  expect cards(tab, :in_doubt) == [
    "I could send money home",
    "This could be my life’s work",
    "The observatory is closing",
    "The minister will keep it open",
  ]

  for question in [Reason.minister_gone, :signed] {
    tab.click("Walk on")
    ask_about(tab, question)
  }

  expect tab.is_visible("The observatory is closing: defeated")
  expect signs(tab) == ["stay 0", "go 4"]
}

test "a saved week that would send her for the wage keeps her home, since the post is closing"
    with test_tabs {
  tab = open_after(wage_lost)
  expect tab.is_visible("Marta is staying") and signs(tab) == ["stay 3", "go 2"]
  for card in [
    "I could send money home: defeated", "We could never afford them: standing",
    "New tablets could steady it: defeated", "The tremor will get worse: standing",
    "The boats rely on my repairs: standing", "I want to see the world: standing",
  ] {
    expect tab.is_visible(card)
  }
}

test "whose dream it was stays in doubt, and the world with it, until she finds the atlas" {
  longing: List<Reason> = [:see_the_world, :running_away, :always_wanted, :mamas_dream]
  expect longing.all(it => Mind(longing).status(it) == :in_doubt)
  expect Mind(longing).pull(:go) == 0 and Mind(longing + [:atlas]).pull(:go) == 2
}

test "a contract in her own name gets her the cottage, and so rescues the wage" {
  housing: List<Reason> = [:good_wage, :high_rent, :cottage, :married_men]
  expect Mind(housing).status(:good_wage) == :defeated
  expect Mind(housing + [:signed]).stands(:good_wage)
}

test "her father can't mind the shop with a tremor, unless the tablets steady it" {
  shop: List<Reason> = [:boats_need_me, :papa_covers]
  expect Mind(shop).status(:boats_need_me) == :defeated
  expect Mind(shop + [:tremor]).stands(:boats_need_me)
  expect Mind(shop + [:tremor, :tablets]).status(:boats_need_me) == :defeated
}

expect Mind([]).decision() == :stay
