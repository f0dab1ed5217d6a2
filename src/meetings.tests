import test_tabs { css }
import time
import server/scenarios { anonymous }
import ./account { signed_in }
import ./main { play }
import ./planning

pub fn details_of(title: meeting.Title, day: Str = "2027-03-04") -> Details {
  Details {
    title,
    citation: "",
    link: none,
    day: time.Date.parse(day) else panic("that's no date"),
    starts: time.TimeOfDay.of(16, 0, 0) else panic("that's a time"),
    place: "",
  }
}

test "meetings are listed by their day, and not as they were added" with scenarios, test_tabs {
  play(() => {
    head = signed_in("head")
    _ = head.send(Server.planning.add(details_of("Pinning", day: "2027-03-11")))
    _ = head.send(Server.planning.add(details_of("Vortices", day: "2027-03-04")))
    expect head.open_tab("/").texts(css("li h3")) == ["Vortices", "Pinning"]
  })
}

test "a visitor can't list the meetings" with scenarios {
  play(() => {
    expect anonymous().send(Server.meetings.list()) fails e and e.kind is :signed_out
  })
}
