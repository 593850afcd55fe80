// The ranking of the paths, and Looking ahead.
import test_tabs { css }
import server/scenarios
import ../fixtures { first_houses, new_team, team_at_work, team_with_sixty_houses }
import ../main { play }

with scenarios, test_tabs

test "the ranking has each path's jobs, homes, hours and rate" {
  play(() => {
    tab = team_at_work().rafiq.open_tab("/paths")
    expect tab.texts(css("tbody a"))
      == ["Habib", "School span", "Ghat span → Ghat pole", "School span → Faruk", "Babul"]
    expect tab.texts(css("td:nth-child(2)")) == ["1", "1", "2", "2", "1"]
    expect tab.texts(css("td:nth-child(3)")) == ["1", "3", "1", "4", "1"]
    expect tab.texts(css("td:nth-child(4)")) == ["0 h", "4 h", "1.5 h", "7 h", "2.5 h"]
    expect tab.texts(css("td:nth-child(5)"))
      == ["Only needs inspecting", "0.75", "0.67", "0.57", "0.40"]
    expect tab.attribute("School span → Faruk", "href") == "/?path=9"
  })
}

test "looking ahead counts the School span once, so Faruk drops below Babul" {
  play(() => {
    tab = team_at_work().rafiq.open_tab("/paths")
    tab.click("Looking ahead")
    expect tab.texts(css(".turns a"))
      == ["Habib", "School span", "Ghat span → Ghat pole", "Babul", "Faruk"]
    expect tab.texts(css(".so-far p")) == [
      "2 of 8 ready after 0 h",
      "5 of 8 ready after 4 h",
      "6 of 8 ready after 5.5 h",
      "7 of 8 ready after 8 h",
      "8 of 8 ready after 11 h",
    ]
    for i, width in ["25%", "37.5%"] {
      style = tab.attribute(css(".turns li:nth-child(2) .lit-bar span:nth-child({i + 1})"), "style")
      expect style is some(text) and text.contains(width)
    }
  })
}

test "looking ahead stops after ten paths" {
  play(() => {
    tab = team_with_sixty_houses().rafiq.open_tab("/paths?tab=ahead")
    expect tab.texts(css(".turns a")) == first_houses(10)
    expect tab.texts(css(".so-far p")).last() == "10 of 60 ready after 10 h"
  })
}

test "with no jobs there are no paths" {
  play(() => {
    tab = new_team().rafiq.open_tab(each("/paths", "/paths?tab=ahead"))
    expect tab.is_visible("No home is waiting for a path.")
  })
}
