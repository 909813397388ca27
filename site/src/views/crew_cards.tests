import test_tabs { css, open_tab }
import ../helpers/page { run_to }

with test_tabs

test "a worker's menu offers the jobs that can be done, with the walk to each" {
  tab = open_tab("/")
  expect tab.texts(css(".activity")) == ["Turning L03", "Turning L02", "Walking back"]
  tab.click("Redirect Tolosa")
  expect tab.is_disabled("Uncover")
  tab.click("Cover")

  // Tolosa is at D3–4. Beds A and H are empty, so they need no sheet.
  expect tab.texts(css("[role=menuitem]:has(small)")) == [
    "Cover bed B 44 m", "Cover bed C 76 m", "Cover bed D 6 m",
    "Cover bed E 26 m", "Cover bed F 58 m", "Cover bed G 44 m",
  ]
}

test "a redirected worker walks to the bed and covers it, and the sheet stays on" {
  tab = open_tab("/")
  tab.click("Redirect Tolosa")
  tab.click("Cover")
  tab.click("Cover bed B 44 m")
  expect tab.texts(css("li[data-hand=tolosa] .activity")) == ["Off to cover bed B, 44 m"]

  run_to(tab, "13:30")
  expect tab.texts(css("li[data-hand=tolosa] .activity")) == ["Covering bed B"]
  expect tab.attribute(css("[data-hand=tolosa] .figure"), "transform") == "translate(550 160)"
  expect tab.count(css(".sheet.on")) == 0
  run_to(tab, "13:40")
  expect tab.attribute(css(".sheet.on"), "data-bed") == "B"
}
